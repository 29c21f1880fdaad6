# Notes

## Open questions for the owner
- **Does a shift have a direction?** Here it does: shift is native minus off. An off potential that is 150 mV *less* negative than native has a shift of -150 mV and is shaded, since that pipe isn't protected.
- **What is a gap?** SPEC.md gives no distance. Here it's two neighboring readings of one survey that are more than 10 m apart as walked, and `--gap` changes that. A gap in the off or the native survey ends a stretch. One in the on survey only breaks the on trace, since the shift doesn't depend on it.
- **Which is "the current survey" if on and off disagree about a marker?** Here it's the off survey. The on survey is aligned to it first, which changes nothing if they come from one walk. A marker in either of them then counts as one of the current survey's.
- **Should a marker that only the on survey lends be able to stop a run?** Its place on the off survey's chainage is an estimate. If that falls on the wrong side of a nearby marker that only the off survey has, and the native survey has both, the surveys are refused, though each crew passed its posts in the right order. Here that stands, since the other way is to leave a shared marker out of the alignment. The message names the two markers, and removing either gets past it.
- **What about pipe whose shift can't be told?** That's a gap in the off survey, a part of it that the native survey doesn't cover, or an end of the line that it misses by more than `--gap`. The line goes from the first reading or marker of any survey to the last. Such pipe isn't shaded. It's reported and hatched, so that nobody takes it for protected pipe. That goes too for pipe that only the native survey has, because this year's crew walked just a section.
- **Should implausible surveys get a warning?** Here they get none, since SPEC.md gives no limits. A native survey without its minus signs, or `--on` and `--off` swapped, can give "No known shift is under 100 mV" for pipe that's short. A native marker typed as 50 m for 500 m stretches that span tenfold, and can move a shaded stretch by hundreds of meters. The alternative is to warn of positive potentials, of an off trace that's more negative than the on one, and of a span that's stretched by more than a set share.
- **Should the shift be judged at native readings too?** Here it's judged only at off readings. If the native survey is the closer spaced, a native dip between two off readings can put the dashed line above the off trace with no shading. The alternative is to interpolate the off potential there.
- **Should two markers at one spot be able to stop a run?** If the native crew noted two posts at one chainage and this year's has them a meter apart, the surveys are refused, since both can't land exactly. The alternative is to align by one of them and report the other.
- **Should files that aren't UTF-8 be read?** Here they're refused as unreadable, and so is a spreadsheet's Windows export with one "°" in a note. The alternative is to guess the encoding, which could misspell a marker.

## Rules that must always hold
1. After alignment, a marker that both surveys share is exactly where the current survey has it.
2. Alignment never makes chainage run backward.
3. A marker that's in only one survey is reported, and is never used for alignment.
4. A reading is inside a shaded stretch exactly when its shift is under 100 mV. Rounding to whole millivolts never changes which side of 100 mV it's on.
5. Shaded stretches are as long as they can be, never overlap, and never cross a gap.
6. Pipe whose shift is unknown is never passed off as protected, apart from at most `--gap` beyond each end of the off readings.

## Other rules
- Stretching is linear between shared markers, to the nearest millimeter. Beyond the outermost ones a survey only slides, so one shared marker is enough.
- Surveys are refused if they share no marker, if two shared markers are in a different order, or if two are at one spot in the survey that's being aligned and apart in the other.
- Marker names have to match exactly, apart from spaces around them.
- A survey is refused if it has no readings, two readings at one chainage, or one marker twice. A row with a blank potential isn't a reading, and doesn't by itself make a gap.
- Chainage has at most 3 decimals and is within ±1,000,000,000 m. A potential is within ±1,000,000,000 mV. `--width` is from 1,100 to 1,000,000.
- Column names may be in any case and order, and other columns are ignored. None of the three may be there twice, and every row has as many cells as the header. A row that's blank in all three is skipped.
- The shift is taken at each off reading. The native potential there is interpolated between its two neighbors and rounded down, and never taken across a gap or beyond the native survey's ends. If alignment squeezes several native readings onto that very spot, the first one counts.
- A shaded stretch runs from its first short reading to its last, so one reading is a hairline. A hatched one reaches to the nearest readings whose shift is known, or else to the end of the line.
- Reports and ticks give chainage after alignment.
- Every marker has a tick. A label is left out where it would collide with the one before, and cut to 18 characters. The picture is as tall as its longest name needs.
- `--out` is saved whole or not at all, and may not be one of the surveys.
