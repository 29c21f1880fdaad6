# Polarization Shift Profile

Draws a buried pipeline's on, instant-off and native potentials as one SVG profile. It stretches the native survey between shared marker posts until it agrees with this year's on distance, and then shades each stretch where the off potential has shifted less than 100 mV from native. It can also list those stretches for the crew that has to dig.

## Running it
This builds the program, makes up three surveys and draws them:

    stet build
    cd tmp
    sh ../examples/make-surveys.sh
    ./main --native native.csv --on on.csv --off off.csv --out profile.svg

Without `--out`, it prints the SVG. `--list` prints a CSV list in place of the picture, which is still saved if there's an `--out`. `--gap METERS` says how far apart two readings may be before there's a gap between them (10 by default), and `--width PIXELS` gives a long line more room (1400 by default). `--halfway` lets each short stretch reach halfway to the next off reading, as explained below.

Each survey is a CSV file like this, in UTF-8. A row has a reading, a marker or both, and rows may come in any order. Potentials are whole millivolts, with their sign. **Leave a missing reading's potential blank,** since a code such as -9999 or 0 is taken for a real one.

    chainage_m,potential_mv,marker
    0,-612,KP 0.0
    2.5,-615,
    3.75,,Road fence

CSV takes two ditto marks (`"`) for the quotes around one cell, which would swallow the rows between them. So a survey is refused if a cell has a line break, and also at least as many commas as separate the header's columns. Commas between two more ditto marks in that row count too. A note on one line may have any number of commas. One on several lines is read if it's under that limit, so a swallowed row that was typed with too few commas can still pass for a note.

A file that's cut inside its last number can clear bad pipe, as -60 for -600 does. So there's a warning, before any other, for each file whose very last character is a digit from 0 to 9. Sound files may end that way too, so the picture, the list and the exit code don't change. End the last line to be rid of it. A file that's cut after any other character, such as a line end or a comma, gets no such warning.

Markers that the native survey and this year's don't share are reported on standard error, and so is pipe whose shift is unknown. The exit code is 0 if the picture or list was made, 1 if a survey is invalid or can't be aligned, 2 for a wrong option or an unreadable file, and 3 if the picture or the list couldn't be written. No list is printed if the surveys are refused or the picture can't be saved.

## Surveys that can't be right
An ordinary slip can clear bad pipe, so the command warns of four kinds. The picture is still made, with exit code 0, and a red line under its summary names the kinds that were found, as in "Check the surveys: minus signs, marker distances."

| Kind | There's a warning if |
|-|-|
| minus signs | more than half of a survey's readings are above 0 mV |
| on against off | off is at least as negative as on at more than half of the off readings where the aligned on trace has a potential |
| marker distances | alignment changes the distance between two neighboring shared markers by more than 10 m, and also by more than a tenth of the aligned distance |
| impossible readings | any off reading is below -3000 mV. It still counts, so that pipe may look protected |

Exactly half, exactly 10 m, exactly a tenth and exactly -3000 mV give no warning. **A smaller slip goes unnoticed,** such as minus signs that are missing from a third of a survey, a marker that's 25 m out where the posts are 300 m apart, or an off reading typed as -2620 for -620. So does a wrong chainage for the only marker that two surveys share, since there's no distance to compare. **With one shared marker, nothing checks a survey's direction** either, so one that was counted from the other end is compared with the wrong pipe.

## Reading the picture
More negative potentials are higher up, and the off trace has to reach the dashed line. A shaded stretch goes from faint amber, for a worst shift just under 100 mV, to red, for none at all. Where stretches share a pixel, it has the worst one's shade, and no stronger than that one would alone. Hatching means that the shift is unknown. Each stretch also has a tab above the plot, gray if it's unknown, which shows even where the stretch is thinner than a pixel. In a browser, point at a stretch or a marker tick for its exact chainage.

The number under a short stretch's tab is its rank in the list, and the summary's worst stretch is the one ranked 1. Where numbers would touch, the worse stretch keeps its own. A larger `--width` makes room for more.

## Reading the list
    status,rank,from_m,to_m,length_m,worst_m,shift_mv,native_mv,off_mv,on_mv,marker,offset_m
    short,1,5,15,10,10,40,-600,-640,-900,A,10
    unknown,,20,40,20,,,,,,B,-15
    total short,,,,10,,,,,,,
    total unknown,,,,20,,,,,,,
    whole line,,0,45,45,,,,,,,

Here the place to dig is 10 m past marker A, and the shift is unknown for 20 m, starting 15 m before marker B. Rows are in order of `from_m`, and then of `to_m`. Meters are exact, on the off survey's chainage.

| Column | What it holds |
|-|-|
| `status` | `short` for a shaded stretch, and `unknown` for a hatched one |
| `rank` | 1 for the lowest `shift_mv`. Ties go to the longer stretch, then to the lower chainage |
| `from_m`, `to_m` | the stretch's ends |
| `length_m` | `to_m` less `from_m`, so without `--halfway` a stretch of one reading has length 0 |
| `worst_m` | the stretch's first off reading whose rounded shift is `shift_mv` |
| `shift_mv` | the stretch's least shift, rounded down |
| `native_mv`, `off_mv`, `on_mv` | the potentials at `worst_m`. Native and on come from the aligned traces, rounded down. `on_mv` is blank in a gap of the on survey, or beyond its ends |
| `marker` | the off survey's marker that's nearest to `worst_m`, or to `from_m` in an unknown row. Ties go to the lower chainage, then to the first name by Unicode code points |
| `offset_m` | that spot's chainage less the marker's, so it's negative before the post |

The last three rows are always there. The totals add up the rows' lengths, and the whole line goes from the first reading or marker of any survey to the last. If the picture has a "Check the surveys" line, those words are in a row just under the header.

**Short pipe may reach past a row's ends,** since the shift is judged only at off readings. It may go on as far as the next reading on either side, so the lengths and their total can understate it. `--halfway` adds about half of that pipe, which is an estimate and may be too much or too little.

Marker names are written as they are. A spreadsheet may turn one such as `007` into a number, or run one that starts with `=` as a formula, so import that column as text.

## Reaching halfway
A short stretch normally ends at its outermost short readings, so one bad reading counts as 0 m of pipe. With `--halfway`, it starts halfway between its first reading and the off reading before, and ends halfway between its last and the one after. If off readings are at 0, 4 and 10 m, and only the one at 4 m is short, the stretch is from 2 to 7 m.

- Only off readings count as neighbors, and an end with none beyond it stays where it is.
- **An end also stays if the pipe between it and that neighbor is hatched,** because the off or the native survey has a gap there, or the neighbor has no native potential. That pipe is already in `total unknown`.
- A halfway point that isn't a whole millimeter is rounded toward the stretch.

The new ends are used in the shading, tabs, tooltips and summary, and in the list's `from_m`, `to_m`, `length_m` and `total short`. Ties in rank go by the new lengths, so ranks may change. The number of stretches, each one's worst reading and place to dig, the hatching and the warnings stay the same.

## What's proved
The proofs cover what's worked out from the three surveys, with or without `--halfway`. Reading the files, drawing the picture, writing the CSV and putting names and numbers into most messages are only tested. The proofs take the surveys at their word, even where there's a warning, and don't promise that a run finishes.

Most are claims on `Profile.new` in src/profile.stet, whose terms are in src/rules.stet. The list's are in src/listing.stet and src/listing_rules.stet.

**Alignment**
- A marker that two aligned surveys share has its tick exactly at the current survey's chainage, and so does any reading taken at that post. That goes for native against this year's, and for on against off. The off survey never moves.
- Every other reading and marker is stretched in proportion between the shared markers on either side, to the nearest millimeter, or slides with the outermost one. So a marker in only one survey moves nothing.
- Chainage never decreases, and no reading or marker passes a marker of its own survey.
- Each trace has all of its survey's readings with their potentials unchanged, and is broken exactly where two were more than `--gap` apart as walked.
- Every marker has one place on the profile, with a true record of which surveys have it.
- Alignment is refused only if two surveys share no marker, or two shared markers contradict each other. A marker that the on survey has and the off one lacks is judged by its estimated place.
- The reason that's found for a refusal is true: no marker is shared, two are in a different order, or two are at one spot in one survey and apart in the other. That the message gives this reason and names the right survey is only tested.

**Shading**
- An off reading is inside a shaded stretch exactly when its shift from the aligned native trace is under 100 mV, judged with no rounding of the native potential. The shift isn't judged between off readings.
- Two neighboring readings share a stretch exactly when both are short and neither the off nor the native survey has a gap between them. Stretches never overlap.
- Without `--halfway`, a stretch begins and ends at short readings. With it, each end is halfway to the next off reading, rounded toward the stretch, unless there's none or the pipe between them is hatched. Then it's at the short reading.
- No part of a stretch is in a gap of either of those surveys, and it shares at most an end with a hatched one.
- A stretch's least shift is that of its worst reading, rounded down.
- Runs with and without `--halfway` have the same traces and just as many stretches, each with the same worst reading and least shift. The list's rules below hold for both, but comparing the two lists is only tested.

**Hatching**
- Between the first and last off readings, every spot in a gap of the off or the native survey, or beyond the native survey's ends, is hatched.
- If any reading or marker is more than `--gap` beyond an end of the off readings, all the pipe beyond that end is hatched. A shorter overhang isn't.
- The pipe between two neighboring off readings is hatched only if one of them has no native potential, or a gap is between them. Hatching begins and ends at off readings or at the ends of the line.

**Surveys that can't be right**
- Each of the four kinds is found exactly when its rule above is met. The on potential is judged with no rounding, and never in a gap or beyond the ends.
- Each finding has the right counts, markers and chainages, and gets one warning. These come last, in the order of the table, with native before on before off, and markers in order of chainage.
- The words for the picture's red line name just the kinds that were found, and there are none if nothing was.
- The rules for alignment, refusal, shading and hatching hold whether or not anything is found.

**The list**
- It has one short row for each shaded stretch, one unknown row for each hatched one, and no others, in order of their starts and then of their ends. The totals are the sums of those rows' lengths, and the whole line goes from the first reading or marker to the last.
- A short row's offset from its marker lands exactly on an off reading in that stretch. That reading has the listed shift, which is the stretch's lowest. If several have it once they're rounded down, it's the first.
- The three potentials are those at that reading, with native and on rounded down. The on potential is missing exactly where the on survey has a gap or has ended.
- A row's marker is the off survey's nearest, with ties settled as above, and the offset is exact.
- The ranks go from 1 to the number of short stretches, in the order given above, and no two rows share one.
- The list has the same "Check the surveys" words that are made for the picture.

**The command**
- The three surveys are never mixed up, and `--gap` and `--halfway` are used as given. The picture, the list and the warnings all come from the one profile that these rules are about.
- There's a warning for each file whose text, as it was read, ends in a digit, and for no other file. These come first, with native before on before off, and only once the surveys have been aligned.
- For each marker that's in only one survey, there's a warning that names it and that survey. As many lines are logged as there are warnings, before any picture or list is printed or saved. That each line carries its warning is only tested.
- With `--out`, a list is printed only after the saving step has succeeded. That it saves the picture, and under that name, is only tested.

## What's only tested
- **Reading the CSV files and the options.** Generated rows are written out and read back. With ditto marks in any of their cells, a file has to keep every reading or be refused.
- **All of the drawing,** which rounds to a hundredth of a pixel, or for the shading to whole pixels. Tests read whole SVG files back by their labeled scales and their legend, and check every trace, band, rank and tick, on generated surveys and on the command's own output. They add up the shading in each column of pixels, and compare crowded stretches with each one drawn alone. They work out that marker labels and the red line fit on the page, and that the red line and the ranks cover nothing. No test renders a picture, so nothing checks that text is legible or that other text doesn't overlap.
- **Writing the list as CSV,** including `length_m` and the quoting. Generated rows are written out and read back by a CSV reader. A script lists 100,000 stretches among as many markers, and prints to a full disk and a closed pipe.
- **The rest of the reports:** the chainage that they give, the warnings about unknown pipe and about markers that only the on and off surveys share, the words and numbers in the four kinds of warning and in those about cut files, the summary, the error messages and the exit codes. On generated markers, a refusal's whole message is compared with the true reasons, including which places are estimates.
- **Saving.** `--out` is tried with kills, power cuts and disk faults in a simulation, and with links to a survey on a real disk. Names that can't be looked up are tried as `--out` and as each survey.

On generated surveys, the shading, the halfway ends and the list's rows are also compared with plain models, and the rows with the picture's bands. Runs with and without `--halfway` are checked to have the same potentials, markers, offsets, hatching and warnings.

## What's checked at run time
Overflow, indexes, and that a survey's readings are in rising order. A failed check stops the program with exit code 101 and no picture or list, though with `--list` the picture may have been saved already. It isn't proved that none can fail. The input's ranges are meant to keep overflow out of reach, and the largest numbers that they allow are tested.
