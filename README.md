# Polarization Shift Profile

Draws a buried pipeline's on, instant-off and native potentials as one SVG profile. It stretches the native survey between shared marker posts until it agrees with this year's on distance, and then shades each stretch where the off potential has shifted less than 100 mV from native.

## Running it
This builds the program, makes up three surveys and draws them:

    stet build
    cd tmp
    sh ../examples/make-surveys.sh
    ./main --native native.csv --on on.csv --off off.csv --out profile.svg

Without `--out`, it prints the SVG. `--gap METERS` says how far apart two readings may be before there's a gap between them (10 by default), and `--width PIXELS` gives a long line more room (1400 by default).

Each survey is a CSV file like this. A row has a reading, a marker or both, and rows may come in any order. Potentials are whole millivolts, with their sign.

    chainage_m,potential_mv,marker
    0,-612,KP 0.0
    2.5,-615,
    3.75,,Road fence

Markers that the native survey and this year's don't share are reported on standard error, and so is pipe whose shift is unknown. The exit code is 0 if the picture was made, 1 if a survey is invalid or can't be aligned, 2 for a wrong option or an unreadable file, and 3 if the picture couldn't be written.

## Reading the picture
More negative potentials are higher up, and the off trace has to reach the dashed line. A shaded stretch goes from faint amber, for a worst shift just under 100 mV, to red, for none at all. Hatching means that the shift is unknown. In a browser, point at a stretch or a marker tick for its exact chainage.

## What's proved
These hold for every run that gets as far as drawing:
- A marker that two aligned surveys share lands exactly on the current survey's chainage, and chainage never decreases. An alignment is built from all the shared markers and no others. It's refused only if there are none, or two of them contradict each other.
- An off reading is inside a shaded stretch exactly when its shift from the aligned native trace is under 100 mV. Rounding a native potential that's between two readings never changes that answer.
- Stretches never overlap, and two neighboring readings share one exactly when both are short and no gap is between them. So stretches are maximal, and never cross a gap.
- Off readings with no native potential, and gaps between off readings, are among the stretches that are marked unknown.

## What's only tested
Reading the CSV files, that stretching is proportional between markers, passing `--gap` and the on survey's markers along, the reports, each stretch's worst shift, and all of the drawing, which places things to a hundredth of a pixel. The shading is also compared with a plain model on generated surveys. Overflow is checked at run time, and the input's ranges are meant to keep it out of reach.
