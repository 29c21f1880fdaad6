# Reviews

## 2027-01-07, after `--halfway`
**No bug was found.**

### What was tried, on the built program
- 10,000 random sets of surveys against a separate model in exact fractions, about half with `--halfway`. They had shuffled rows, gaps, tied markers, 1 mm steps and huge numbers. The lists, the pictures' tooltips, the refusals and the number of lone-marker warnings all agreed. So did the 23 given cases.
- Odd files: byte-order marks, each kind of line end, UTF-16, the same content twice, files cut short, odd numbers, markup and control characters in names, and the program's own output as a survey.
- Surveys from pipes, `--out` as a link, a folder and a survey, full and closed outputs, and a slow reader of 1,200,000 warnings, none of which was lost.
- A 3,000 km line, which took 1 s, or 2 s at the greatest width. Two pictures were looked at in Chromium.

### For the owner to decide
Each of these follows the rules as they're written, but could hurt a user. The first two aren't in README.md or NOTES.md. In 1 to 6, the exit code is 0, and no warning names the slip. Unless it says otherwise, native is -600 mV and on is -900 mV.

1. **Two ditto marks in a notes column swallow the readings between them.** With this off survey, nothing is short or unknown. Without the two `"`, 6 to 8 m is short, at 20 mV. CSV takes them for one quoted note of three lines, and the hole is under `--gap`. It takes a file typed by hand, since a spreadsheet would escape them. Should a cell that runs over several lines give a warning?

       chainage_m,potential_mv,marker,note
       0,-750,A,
       2,-750,,clay
       4,-750,,"
       6,-620,,
       8,-620,,"
       10,-750,,

2. **A file that's cut inside its last number is believed,** if the potential is the last column. A native survey that ends `,20,-60` for `,20,-600` clears an off reading of -650 mV at 20 m. Should a last line with no line end give a warning?
3. **Native minus signs that are missing from half of the readings or fewer clear that pipe.** On a 300 m line, off is -650 mV from 0 to 100 m, where native is typed as 600. Nothing is short, though 100 m should be. A logger's 0 for "no reading" does the same. Should any native reading of 0 mV or more give a warning?
4. **With one shared marker, nothing checks the alignment, not even its direction.** On a 300 m line whose one post is at 150 m, the native crew counted from the other end. Off is -710 mV at 280 m, where native is really -680 mV, and nothing is short. Should a single shared marker give a warning?
5. **A marker that's a little out can hide a short reading.** That same reading is cleared if the posts are at 0 and 300 m, and native has the second at 275 m.
6. **Some pipe is never judged, and isn't hatched.** With off at -750 mV at 0 and 10 m, a native reading of -700 mV at 4 m isn't shaded. And off readings from 10 to 30 m of a 40 m line give `total unknown` 0, since each end is within `--gap`.
7. **`--halfway` can stop short of pipe that both surveys cover,** which is NOTES.md's open question. Off readings are at 0, 10 and 20 m, and only the one at 10 m is short. Native readings are at 0, 4, 10, 16 and 27 m. The stretch is from 5 to 10 m. The ticket's words give 5 to 15 m, which crosses no gap. The other 5 m are in `total unknown`.
8. **A marker named `=1+1` is kept as it is,** and README.md warns that a spreadsheet may run such a name in the list. That matters if the surveys come from a contractor.
9. **An estimated place can refuse surveys that are each in order.** All three have A at 0 and B at 300 m. Off has V at 100 m, on has T at 105 m, and native has T at 95 m and V at 100 m. The run exits with 1, and says why.

## 2027-01-07, a second look
**One bug was found, in how strongly the picture is shaded.** No wrong stretch, number or list was found.

### The bug: near misses that are close together are painted solid
This makes a 40 km line with a reading every 2 m. Draw it at the default width, with or without `--halfway`, and open it in a browser.

    awk 'BEGIN {
      h = "chainage_m,potential_mv,marker"
      print h > "native.csv"; print h > "on.csv"; print h > "off.csv"
      for (x = 0; x <= 40000; x += 2) {
        off = -750
        if (x > 5000 && x < 15000) off = x % 4 ? -699 : -701
        if (x > 20000 && x < 25000) off = -600
        if (x > 30000 && x < 35000) off = -699
        post = x % 1000 ? "" : "KP " x / 1000
        print x ",-600," post > "native.csv"; print x ",-900," post > "on.csv"
        print x "," off "," post > "off.csv"
      }
    }'

| Pipe | Its shift | Its color in Chromium |
|-|-|-|
| 5 to 15 km | 99 and 101 mV by turns | **solid amber, about `#f2aa0a`** |
| 20 to 25 km | 0 mV | pale red, `#eca3a4` |
| 30 to 35 km | 99 mV | faint amber, `#fbe9c1` |

- **The right answer:** 5 to 15 km is shaded no more strongly than 30 to 35 km, which is worse pipe. README.md says that a worst shift just under 100 mV is "faint amber", and SPEC.md has the shading fade by how far each stretch misses.
- **What it did:** the least bad of the three is by far the boldest, in a color that the legend doesn't have, and draws the eye from the pipe with no protection. The tabs' colors, the ranks, the summary and the list are right, and so is the shading at `--width 14000`.
- **Ordinary noise does it too.** With a shift of 101 mV and random noise of ±4 mV, such pipe was about `#f4bd46` on a 40 km line, and `#f0a500` on a 200 km one.

### What was tried, on the built program
- 2,000 random pictures, read as XML and compared with a separate model of where everything belongs: scales, traces with their gaps and spikes, bands, ranks and ticks. They had widths from 1,100 to 1,000,000, and surveys that only had to slide. All agreed.
- A dozen pictures in Chromium, with crowded stretches, long names, chainage near its limit, and the far end of a 3,000 km line at the greatest width.
- About 30 odd or repeated options, odd paths for `--out`, a name of 100,000 letters, and a 1,000 km line in which every step is a gap (under 1 s).
- Eight runs saving one picture at once, 40 runs sent a signal late in their work, and a limit on file size. The picture was always whole, old or new.

### For the owner to decide
These go on from the nine above, with the same potentials unless it says otherwise. Each has exit code 0 and no warning.

10. **An impossible off reading counts as protected.** On a 300 m line, off is a logger's -9999 for "no reading" from 100 to 200 m. Nothing is short or unknown. Nor is one reading typed as -6200 for -620. Should an off reading that's far more negative than on give a warning?
11. **Swapped on and off files go unnoticed if none of their readings can be compared.** On a 60 m line, on is read every 2 m from 0, and off is -650 mV every 12 m from 1 m. That gives five short stretches and 59 m unknown. With the files swapped, nothing is short or unknown. Should an on survey that has no potential at any off reading give a warning?
12. **Native readings that are squeezed onto one spot are ignored, after the first.** Native has posts A, B, C and D at 0, 4, 6 and 10 m, and is -700 mV at C. This year they're at 0, 4, 4 and 8 m. Off is -750 mV at C, a shift of 50 mV, and nothing is short. NOTES.md says that the first reading counts. Should the most negative one?
13. **`--list --out x > x` loses the list.** The file holds only the picture. Should that be refused, as an `--out` that's a survey is?
14. **A very wide picture opens on an empty plot,** since a hundredth of its width comes before the line starts. At `--width 200000`, the first 1,400 pixels of a 1,000 km line show only a grid, from -10,000 m. The summary is right, and the traces are further along.
