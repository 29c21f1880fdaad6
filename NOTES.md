# Notes

## Rules that must always hold
1. After alignment, a marker that both surveys share is exactly where the current survey has it, and chainage never runs backward.
2. A marker that's in only one survey is reported, and is never used for alignment.
3. A reading is inside a shaded stretch exactly when its shift is under 100 mV. Rounding to whole millivolts never changes which side of 100 mV it's on.
4. Shaded stretches are as long as they can be, never overlap, and never cross a gap. Each runs from its first short reading to its last. `--halfway` may move those ends outward, but leaves just as many stretches, each with the same worst reading, shift, potentials, marker and offset.
5. Pipe whose shift is unknown is never passed off as protected, apart from at most `--gap` beyond each end of the off readings.
6. Unless the surveys are refused, each warning about a doubtful survey or a file that ends in a digit is given exactly when its rule in README.md is met. The picture then names the kinds of doubt, but a final digit changes neither the picture nor the list. No warning changes the alignment, the shading, the hatching or the exit code.
7. The list has exactly the picture's shaded and hatched stretches, each once, and the totals are their sums.
8. A short row's offset from its marker lands exactly on an off reading in that stretch, and none there has a lower `shift_mv`.
9. A file's rows are never lost inside another row's cell without a refusal.
10. Crowding never shades pipe more strongly than its worst stretch alone.

## Other rules
These are the ones that neither SPEC.md nor README.md gives.

**Reading the files**
- A file that isn't UTF-8 counts as unreadable.
- Column names may be in any case and order, and other columns are ignored. None of the three may be there twice, and every row has as many cells as the header. A row that's blank in all three is skipped.
- Marker names have to match exactly, apart from spaces around them.
- A survey is refused if it has no readings, two readings at one chainage, or one marker twice. A row with a blank potential doesn't by itself make a gap.
- Chainage has at most 3 decimals and is within ±1,000,000,000 m. A potential is within ±1,000,000,000 mV.
- The rule on ditto marks covers every cell, even in the header or a skipped row, and a carriage return counts as a line break. The other cells whose commas count are those on one line that begin and end with a comma. The message gives the line where the row begins.

**Alignment**
- A marker's estimated place counts like any other, so it can stop a run though each crew passed its posts in order. A refusal over two markers says which of their places are estimated.
- Two shared markers contradict each other if they're in a different order, or if they're at one spot in the survey that's being aligned and apart in the other. The refusal says which.
- Warnings and ticks give chainage after alignment.

**Shading and hatching**
- An off potential that's 150 mV *less* negative than native has a shift of -150 mV, and is shaded.
- The native and on potentials at an off reading are interpolated between their two neighbors, never across a gap or beyond the ends, and are compared with no rounding. If alignment squeezes several readings onto that very spot, the first one counts.
- A gap in the on survey breaks the on trace, and ends no stretch.
- A hatched stretch reaches to the nearest readings whose shift is known, or else to the end of the line.

**Warnings**
- The doubts are in the order of README.md's table. Within a kind, and among files that end in a digit, native comes before on, and on before off.
- There's a line for each survey with missing signs, and for each two markers whose distance is in doubt, in order of chainage. Of markers at one spot, any may be named.
- There's one line for all the impossible readings, with their count and the lowest chainage among them. Native and on readings have no such limit.

**The picture**
- `--width` is from 1,100 to 1,000,000. The red line fits at every width, and covers nothing.
- The plot goes a millimeter and a hundredth of the line beyond each end of it, or less in a wide picture. On a line of 1 km or more, that's at most 20 pixels.
- Shading fills whole columns of pixels, so a stretch of one reading is at least a pixel wide. Tabs and tooltips keep the exact ends.
- The ranks have a row between the tabs and the plot, even if nothing is short. A rank is centered under its tab, but never reaches left of the plot.
- Going from rank 1 onward, a rank is left out if it would be under 3 pixels from one already written. Each digit counts as 7 pixels wide.
- Every marker has a tick. A label is left out where it would collide with the one before, and cut to 18 characters. The picture is as tall as its longest name needs.

**Output**
- `--out` is saved whole or not at all, and may not be one of the surveys. One that can't even be looked up exits with 3, before the surveys are checked, unless one of them is unreadable.
- A list that can't be printed exits with 3, even if its reader only stopped early, as `head` does. The saved picture stays.
- Of two markers that are equally near a spot, the list names the one with the lower chainage, and then the first by Unicode code points.
- A cell of the list is quoted only if it has a comma, a double quote, a line feed or a carriage return.
