# Notes

## Open questions for the owner
- **Is it right to refuse a few more files than the ticket's rule for quoted cells does?** With three or more note columns, that rule alone loses rows, against rule 13. Under a header of six columns, `4,-750,,",","` and then `6,-620,,,",` are read as one row, whose cell with a line break has only four commas. The fifth is between the first two ditto marks. So the commas of such a cell count too, as "Reading the files" says, and that file is refused. A swallowed row that was itself typed with too few commas can't be told from a note, and is still read as one.

## Rules that must always hold
1. After alignment, a marker that both surveys share is exactly where the current survey has it.
2. Alignment never makes chainage run backward.
3. A marker that's in only one survey is reported, and is never used for alignment.
4. A reading is inside a shaded stretch exactly when its shift is under 100 mV. Rounding to whole millivolts never changes which side of 100 mV it's on.
5. Shaded stretches are as long as they can be, never overlap, and never cross a gap, even with `--halfway`.
6. Pipe whose shift is unknown is never passed off as protected, apart from at most `--gap` beyond each end of the off readings.
7. Each of the four warnings about surveys that can't be right (signs, on against off, marker distances, impossible readings) is given exactly when its rule is met, and the picture then says so too.
8. No warning changes the alignment, the shading, the hatching or the exit code.
9. The list has exactly the picture's shaded and hatched stretches, each once, and the totals are their sums.
10. A short row's offset from its marker lands exactly on an off reading in that stretch, and none there has a lower `shift_mv`.
11. Without `--halfway`, every shaded stretch in a picture or a list runs from its first short reading to its last.
12. With `--halfway`, there are just as many short stretches, and each has the same worst reading, shift, potentials, marker and offset as without it.
13. A file's rows are never lost inside another row's cell without a refusal.
14. Crowding never shades pipe more strongly than its worst stretch alone.
15. A survey whose file ends in a digit from 0 to 9 is warned of, and no other, unless the surveys are refused. That changes neither the picture nor the list.

## Other rules
**Alignment**
- The current survey's chainage is the off survey's. The on survey is aligned to it first, and a marker in either of them then counts as this year's. The place of one that the off survey lacks is an estimate.
- Stretching is linear between shared markers, to the nearest millimeter. Beyond the outermost ones a survey only slides, so one shared marker is enough.
- Surveys are refused if they share no marker, if two shared markers are in a different order, or if two are at one spot in the survey that's being aligned and apart in the other. An estimated place counts like any other, so it can stop a run though each crew passed its posts in order.
- A refusal says which of those it is. If it's over two markers, it also says of each one that the off survey lacks that its place is estimated.

**Reading the files**
- A file that isn't UTF-8 is refused as unreadable.
- The warnings about files that end in a digit come before all others, in the order native, on, off. It makes no difference which column the digit is in.
- Marker names have to match exactly, apart from spaces around them.
- A survey is refused if it has no readings, two readings at one chainage, or one marker twice. A row with a blank potential isn't a reading, and doesn't by itself make a gap.
- A survey is refused if any cell, even in the header or a skipped row, has a line break and at least as many commas as separate the header's columns. A carriage return counts as a line break. If its row has one-line cells that begin and end with a comma, as two ditto marks make, their commas count with its own. The message gives the line where that cell's row begins.
- Chainage has at most 3 decimals and is within ±1,000,000,000 m. A potential is within ±1,000,000,000 mV. `--width` is from 1,100 to 1,000,000.
- Column names may be in any case and order, and other columns are ignored. None of the three may be there twice, and every row has as many cells as the header. A row that's blank in all three is skipped.

**Shading and hatching**
- The shift is native minus off. So an off potential that's 150 mV *less* negative than native has a shift of -150 mV, and is shaded.
- A gap is two neighboring readings of one survey that are more than `--gap` apart as walked. One in the off or the native survey ends a stretch. One in the on survey breaks the on trace, and ends no stretch.
- The shift is taken only at off readings, so a native dip between two of them isn't shaded. The native potential there is interpolated between its two neighbors and rounded down, and never taken across a gap or beyond the native survey's ends. If alignment squeezes several native readings onto that very spot, the first one counts.
- The shift is unknown in a gap of the off survey, in a part of it that the native survey doesn't cover, and at an end of the line that it misses by more than `--gap`. The line goes from the first reading or marker of any survey to the last. Such pipe is reported and hatched, and isn't shaded.
- Shading fills whole columns of pixels. Each has the shade of the worst stretch that reaches into it, so a stretch of one reading is at least a pixel wide. Tabs and tooltips keep the exact ends.
- A hatched stretch reaches to the nearest readings whose shift is known, or else to the end of the line.
- With `--halfway`, each end of a shaded stretch moves halfway to the next off reading, rounded toward the stretch to a whole millimeter. It stays if there's no such reading, or if the pipe between the two is hatched. The picture, the list and the ranks all go by the new ends.

**Surveys that can't be right**
- These warnings come after the others, in the order below. Exactly half, exactly 10 m, exactly a tenth and exactly -3000 mV give none.
- Signs: there's a line for each survey (native, on, off) in which more than half of the readings are above 0 mV.
- On against off: there's a line if off is at least as negative as on at more than half of the off readings where the aligned on trace has a potential. That's found as the native one is, and compared with no rounding.
- Marker distances: there's a line for each two neighboring shared markers whose distance changes in alignment by more than 10 m, and by more than a tenth of the aligned distance. The native survey's lines come before the on survey's, each in order of chainage. Of markers at one spot, any may be named.
- Impossible readings: there's one line if any off reading is below -3000 mV, with their count and the lowest chainage among them. They still count as readings. Native and on readings have no such limit.
- A line under the picture's summary names just the kinds that were found. It fits at every width and covers nothing.

**Ranks**
- The lowest least shift is ranked 1. Ties go to the longer stretch, then to the lower chainage. The picture's summary calls that stretch the worst.
- The picture has a row for ranks between the short stretches' tabs and the plot, even if nothing is short. A rank is centered under its tab, but never reaches left of the plot.
- Going from rank 1 onward, a rank is left out if it would touch one already written. Each digit counts as 7 pixels wide, and two numbers touch if they're under 3 pixels apart, since they'd be read as one.

**The list**
- `--list` prints a row for each shaded or hatched stretch, in order of its start and then of its end, and then the two totals and the whole line. The picture's "Check the surveys" line, if it has one, comes just under the header.
- A stretch's worst reading is its first off reading with the least rounded shift. The on potential there is found as the native one is, and is blank if there's none.
- A row's marker is the off survey's nearest to the worst reading, or to the start of an unknown stretch. Ties go to the lower chainage, then to the first name by code points.
- A cell is quoted only if it has a comma, a double quote, a line feed or a carriage return. A name is never changed, even if a spreadsheet would take it for a formula.
- With `--out`, the picture is saved first, and the list is printed only if that worked. A list that can't be printed exits with 3, even if its reader only stopped early, as `head` does. The saved picture stays.

**Output**
- Reports and ticks give chainage after alignment.
- The plot goes a millimeter and a hundredth of the line beyond each end of it, or less in a wide picture. On a line of 1 km or more, that's at most 20 pixels.
- Every marker has a tick. A label is left out where it would collide with the one before, and cut to 18 characters. The picture is as tall as its longest name needs.
- `--out` is saved whole or not at all, and may not be one of the surveys. One that can't even be looked up exits with 3, before the surveys are checked, unless one of them is unreadable.
