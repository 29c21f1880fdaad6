<svg xmlns='http://www.w3.org/2000/svg' width='1100' height='688' viewBox='0 0 1100 688' font-family='Helvetica, Arial, sans-serif' font-size='12' fill='#1d222b'>
<defs><pattern id='hatch' width='6' height='6' patternUnits='userSpaceOnUse' patternTransform='rotate(45)'><path d='M3,0v6' stroke='#b9bec7'/></pattern></defs>
<rect width='1100' height='688' fill='#ffffff'/>
<text x='84' y='24' font-size='20' font-weight='bold'>Polarization shift profile</text>
<text x='84' y='44' font-size='13' fill='#4b525e'>3 stretches are short of a 100 mV shift. The worst, from 10 to 12 m, falls to 0 mV. The shift is unknown in 1 stretch.</text>
<text x='84' y='64' font-size='15' font-weight='bold' fill='#c01015'>Check the surveys: marker distances, impossible readings.</text>
<g id='legend'>
<g transform='translate(84 80)'><path d='M0,0h24' fill='none' stroke='#17a3a9' stroke-width='1.3' stroke-dasharray='none' stroke-linejoin='round' stroke-linecap='round'/><text x='30' y='4'>On</text></g>
<g transform='translate(146 80)'><path d='M0,0h24' fill='none' stroke='#123f9c' stroke-width='1.7' stroke-dasharray='none' stroke-linejoin='round' stroke-linecap='round'/><text x='30' y='4'>Instant off</text></g>
<g transform='translate(262 80)'><path d='M0,0h24' fill='none' stroke='#525076' stroke-width='1' stroke-dasharray='5 4' stroke-linejoin='round' stroke-linecap='round'/><text x='30' y='4'>100 mV from native</text></g>
<g transform='translate(420 80)'><path d='M0,0h24' fill='none' stroke='#6b5b45' stroke-width='1.3' stroke-dasharray='none' stroke-linejoin='round' stroke-linecap='round'/><text x='30' y='4'>Native, aligned</text></g>
<g transform='translate(560 80)'><path d='M0,-6h8v12h-8Z' fill='#f2a800' opacity='0.24'/><path d='M8,-6h8v12h-8Z' fill='#e27d14' opacity='0.32'/><path d='M16,-6h8v12h-8Z' fill='#d01c1f' opacity='0.4'/><text x='30' y='4'>Short (redder is worse)</text></g>
<g transform='translate(748 80)'><path d='M0,-6h24v12h-24Z' fill='url(#hatch)' stroke='#b9bec7' stroke-width='0.6'/><text x='30' y='4'>Shift unknown</text></g>
<g transform='translate(876 80)'><g transform='translate(20)'><path d='M0,-8v14' stroke='#9aa0aa'/><circle r='3.5' fill='#ffffff' stroke='#6b727e'/></g><text x='30' y='4'>Marker not shared</text></g>
</g>
<g id='grid' stroke='#e4e6ea'>
<line x1='84' y1='147.82' x2='1056' y2='147.82'/>
<line x1='84' y1='219.59' x2='1056' y2='219.59'/>
<line x1='84' y1='291.36' x2='1056' y2='291.36'/>
<line x1='84' y1='363.14' x2='1056' y2='363.14'/>
<line x1='84' y1='434.91' x2='1056' y2='434.91'/>
<line x1='84' y1='506.68' x2='1056' y2='506.68'/>
<line x1='93.55' y1='126' x2='93.55' y2='514'/>
<line x1='212.66' y1='126' x2='212.66' y2='514'/>
<line x1='331.78' y1='126' x2='331.78' y2='514'/>
<line x1='450.89' y1='126' x2='450.89' y2='514'/>
<line x1='570' y1='126' x2='570' y2='514'/>
<line x1='689.11' y1='126' x2='689.11' y2='514'/>
<line x1='808.22' y1='126' x2='808.22' y2='514'/>
<line x1='927.34' y1='126' x2='927.34' y2='514'/>
<line x1='1046.45' y1='126' x2='1046.45' y2='514'/>
</g>
<rect x='84' y='126' width='972' height='388' fill='none' stroke='#9aa0aa'/>
<g id='scales' fill='#4b525e'>
<text x='76' y='147.82' dy='4' text-anchor='end'>-3000</text>
<text x='76' y='219.59' dy='4' text-anchor='end'>-2500</text>
<text x='76' y='291.36' dy='4' text-anchor='end'>-2000</text>
<text x='76' y='363.14' dy='4' text-anchor='end'>-1500</text>
<text x='76' y='434.91' dy='4' text-anchor='end'>-1000</text>
<text x='76' y='506.68' dy='4' text-anchor='end'>-500</text>
<text x='93.55' y='531' text-anchor='middle'>0</text>
<text x='212.66' y='531' text-anchor='middle'>5</text>
<text x='331.78' y='531' text-anchor='middle'>10</text>
<text x='450.89' y='531' text-anchor='middle'>15</text>
<text x='570' y='531' text-anchor='middle'>20</text>
<text x='689.11' y='531' text-anchor='middle'>25</text>
<text x='808.22' y='531' text-anchor='middle'>30</text>
<text x='927.34' y='531' text-anchor='middle'>35</text>
<text x='1046.45' y='531' text-anchor='middle'>40</text>
<text x='570' y='550' text-anchor='middle'>Chainage (m)</text>
<text transform='translate(22 320) rotate(-90)' text-anchor='middle'>Potential (mV), more negative upward</text>
</g>
<g class='unknown'><title>Shift unknown from 12 to 28 m</title><path d='M379.42,126H760.58V514H379.42Z' fill='url(#hatch)' stroke='#b9bec7' stroke-width='0.6'/><path d='M379.42,97H760.58V100H379.42Z' fill='#6b727e' stroke='#6b727e' stroke-width='3'/></g>
<g id='shading' pointer-events='none'>
<path d='M188,126H189V514H188Z' fill='#f2a800' opacity='0.24'/>
<path d='M331,126H380V514H331Z' fill='#d01c1f' opacity='0.4'/>
<path d='M855,126H856V514H855Z' fill='#f2a800' opacity='0.24'/>
</g>
<g class='shortfall'><title>Short at 4 m, least shift 99 mV</title><path d='M188.84,126H188.84V514H188.84Z' stroke='#000000' opacity='0'/><path d='M188.84,105H188.84V108H188.84Z' fill='#f2a800' stroke='#f2a800' stroke-width='3'/></g>
<g class='shortfall'><title>Short at 32 m, least shift 99 mV</title><path d='M855.87,126H855.87V514H855.87Z' stroke='#000000' opacity='0'/><path d='M855.87,105H855.87V108H855.87Z' fill='#f2a800' stroke='#f2a800' stroke-width='3'/></g>
<g class='shortfall'><title>Short from 10 to 12 m, least shift 0 mV</title><path d='M331.78,126H379.42V514H331.78Z' stroke='#000000' opacity='0'/><path d='M331.78,105H379.42V108H331.78Z' fill='#d01c1f' stroke='#d01c1f' stroke-width='3'/></g>
<g id='ranks'>
<text x='355.5' y='121' text-anchor='middle' font-size='11'>1</text>
<text x='188.5' y='121' text-anchor='middle' font-size='11'>2</text>
<text x='855.5' y='121' text-anchor='middle' font-size='11'>3</text>
</g>
<g id='criterion'><path d='M93.55,477.97 331.78,477.97 570,477.97 808.22,477.97 1046.45,477.97' fill='none' stroke='#525076' stroke-width='1' stroke-dasharray='5 4' stroke-linejoin='round' stroke-linecap='round'/></g>
<g id='native'><path d='M93.55,492.32 331.78,492.32 570,492.32 808.22,492.32 1046.45,492.32' fill='none' stroke='#6b5b45' stroke-width='1.3' stroke-dasharray='none' stroke-linejoin='round' stroke-linecap='round'/></g>
<g id='on'><path d='M93.55,449.26 331.78,449.26 570,449.26 808.22,449.26 1046.45,449.26' fill='none' stroke='#17a3a9' stroke-width='1.3' stroke-dasharray='none' stroke-linejoin='round' stroke-linecap='round'/></g>
<g id='off'><path d='M93.55,470.79 188.84,478.11 236.49,470.79 331.78,492.32 379.42,486.58M760.58,470.79 855.87,478.11 951.16,147.68 1046.45,470.79' fill='none' stroke='#123f9c' stroke-width='1.7' stroke-dasharray='none' stroke-linejoin='round' stroke-linecap='round'/></g>
<text x='76' y='570' text-anchor='end' fill='#4b525e'>Markers</text>
<path d='M84,566H1056' stroke='#9aa0aa'/>
<g class='marker'><title>marker A at 0 m</title><g transform='translate(93.55 566)'><path d='M0,-8v14' stroke='#1d222b' stroke-width='2'/></g><text transform='translate(93.55 578) rotate(-70)' dy='4' text-anchor='end' font-size='11'>A</text></g>
<g class='marker'><title>marker Old fence at 16 m is only in the native survey</title><g transform='translate(474.71 566)'><path d='M0,-8v14' stroke='#9aa0aa'/><circle r='3.5' fill='#ffffff' stroke='#6b727e'/></g><text transform='translate(474.71 578) rotate(-70)' dy='4' text-anchor='end' font-size='11'>Old fence</text></g>
<g class='marker'><title>marker B at 40 m</title><g transform='translate(1046.45 566)'><path d='M0,-8v14' stroke='#1d222b' stroke-width='2'/></g><text transform='translate(1046.45 578) rotate(-70)' dy='4' text-anchor='end' font-size='11'>B</text></g>
</svg>
