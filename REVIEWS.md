# Reviews

## 2027-01-07, after `--halfway`
**No bug was found.**

### What was tried, on the built program
- 10,000 random sets of surveys against a separate model in exact fractions, about half with `--halfway`. They had shuffled rows, gaps, tied markers, 1 mm steps and huge numbers. The lists, the pictures' tooltips, the refusals and the number of lone-marker warnings all agreed. So did the 23 given cases.
- Odd files: byte-order marks, each kind of line end, UTF-16, the same content twice, files cut short, odd numbers, markup and control characters in names, and the program's own output as a survey.
- Surveys from pipes, `--out` as a link, a folder and a survey, full and closed outputs, and a slow reader of 1,200,000 warnings, none of which was lost.
- A 3,000 km line, which took 1 s, or 2 s at the greatest width. Two pictures were looked at in Chromium.

### For the owner to decide
Each of these follows the rules as they're written, but could hurt a user. The first two aren't in README.md or NOTES.md. In 1 to 6, the exit code is 0, and no warning names the slip. Unless it says otherwise, native is -600 mV and on is -900 mV.

1. **Two ditto marks in a notes column swallow the readings between them.** With this off survey, nothing is short or unknown. Without the two `"`, 6 to 8 m is short, at 20 mV. CSV takes them for one quoted note of three lines, and the hole is under `--gap`. It takes a file typed by hand, since a spreadsheet would escape them. Should a cell that runs over several lines give a warning?

       chainage_m,potential_mv,marker,note
       0,-750,A,
       2,-750,,clay
       4,-750,,"
       6,-620,,
       8,-620,,"
       10,-750,,

2. **A file that's cut inside its last number is believed,** if the potential is the last column. A native survey that ends `,20,-60` for `,20,-600` clears an off reading of -650 mV at 20 m. Should a last line with no line end give a warning?
3. **Native minus signs that are missing from half of the readings or fewer clear that pipe.** On a 300 m line, off is -650 mV from 0 to 100 m, where native is typed as 600. Nothing is short, though 100 m should be. A logger's 0 for "no reading" does the same. Should any native reading of 0 mV or more give a warning?
4. **With one shared marker, nothing checks the alignment, not even its direction.** On a 300 m line whose one post is at 150 m, the native crew counted from the other end. Off is -710 mV at 280 m, where native is really -680 mV, and nothing is short. Should a single shared marker give a warning?
5. **A marker that's a little out can hide a short reading.** That same reading is cleared if the posts are at 0 and 300 m, and native has the second at 275 m.
6. **Some pipe is never judged, and isn't hatched.** With off at -750 mV at 0 and 10 m, a native reading of -700 mV at 4 m isn't shaded. And off readings from 10 to 30 m of a 40 m line give `total unknown` 0, since each end is within `--gap`.
7. **`--halfway` can stop short of pipe that both surveys cover,** which is NOTES.md's open question. Off readings are at 0, 10 and 20 m, and only the one at 10 m is short. Native readings are at 0, 4, 10, 16 and 27 m. The stretch is from 5 to 10 m. The ticket's words give 5 to 15 m, which crosses no gap. The other 5 m are in `total unknown`.
8. **A marker named `=1+1` is kept as it is,** and README.md warns that a spreadsheet may run such a name in the list. That matters if the surveys come from a contractor.
9. **An estimated place can refuse surveys that are each in order.** All three have A at 0 and B at 300 m. Off has V at 100 m, on has T at 105 m, and native has T at 95 m and V at 100 m. The run exits with 1, and says why.
