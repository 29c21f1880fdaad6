# Polarization Shift Profile

This command shows a corrosion engineer where a buried steel pipeline's protection falls short. It reads three surveys of the line, draws them as one SVG picture, and can list the places to dig.

In a survey, a crew walks the line, reads the pipe's potential in millivolts (mV) every few meters, and notes the marker posts that it passes.

- **Chainage** is the distance along the line, in meters.
- The **native** survey is from before the pipe was protected.
- The **on** survey is this year's, with the protective current flowing.
- The **off** survey is this year's too, read the instant that the current is switched off.
- The **shift** is the native potential less the off one. Where it's under 100 mV, the pipe is **short** of protection.
- A **gap** is where two neighboring readings of a survey are more than 10 m apart, as walked.

No two crews measure distance alike, so the command first aligns the surveys. It stretches the on survey between shared markers until it agrees with the off one, and then stretches the native survey to agree with both.

## Running it
From the project's folder, this builds the program, saves a picture of three small surveys and prints their list:

    stet build
    tmp/main --native examples/native.csv --on examples/on.csv --off examples/off.csv --out tmp/profile.svg --list

Expect two warnings on standard error, since only the native crew noted the fence, and this year's crew skipped 15 m:

    shift-profile: marker Old fence at 12.5 m is only in the native survey
    shift-profile: the shift is unknown from 25 to 40 m, for lack of native or off readings

Then comes the list:

    status,rank,from_m,to_m,length_m,worst_m,shift_mv,native_mv,off_mv,on_mv,marker,offset_m
    short,1,10,20,10,15,40,-621,-661,-790,Test post 1,15
    unknown,,25,40,15,,,,,,Test post 1,25
    total short,,,,10,,,,,,,
    total unknown,,,,15,,,,,,,
    whole line,,0,50,50,,,,,,,

So the pipe is short from 10 to 20 m. The place to dig is 15 m past Test post 1, where the shift is only 40 mV.

With neither `--out` nor `--list`, the command prints the picture. `--gap METERS` changes the 10 m that make a gap, and `--width PIXELS` gives a long line more than the usual 1,400.

The exit code is 0 if the picture or list was made, 1 if a survey is invalid or can't be aligned, 2 for a wrong option or an unreadable file, and 3 if the picture or list couldn't be written. No list is printed if the surveys are refused or the picture can't be saved.

## Reading the picture
Open tmp/profile.svg in a browser. More negative potentials are higher up, and the off trace has to reach the dashed line. Short stretches are shaded, from faint amber for a near miss to red for no shift at all. Where several share a pixel, it has the worst one's shade. Hatching means that the shift is unknown.

Each stretch has a tab above the plot, gray if it's unknown, which shows even where the stretch is thinner than a pixel. The number under a tab is the stretch's rank, and the summary describes the one ranked 1. Where numbers would touch, only the worse stretch keeps its own, and a larger `--width` makes room for more. Point at a stretch or a marker's tick for its exact chainage.

## Reading the list
There's a row for each short or unknown stretch, in order of their starts and then their ends. Meters are exact, on the off survey's chainage. The last three rows give the totals and the whole line, which goes from the first reading or marker of any survey to the last.

- `rank` is 1 for the lowest shift. Ties go to the longer stretch, and then to the lower chainage.
- `shift_mv` is the stretch's least shift, rounded down, and `worst_m` is its first off reading with that shift.
- The three potentials are those at `worst_m`, with native and on rounded down. `on_mv` is blank in a gap of the on survey, or beyond its ends.
- `marker` is the off survey's nearest to `worst_m`, or to the start of an unknown stretch. `offset_m` is the distance from it, which is negative before the post.

Marker names are written as they are. A spreadsheet may turn `007` into a number, or run a name that starts with `=` as a formula, so import that column as text.

**Short pipe may reach past a stretch's ends,** as far as the next reading on either side, since the shift is judged only at off readings. So the lengths can understate it, and one short reading counts as 0 m.

`--halfway` adds about half of that pipe, which is an estimate and may be too much or too little. It moves each end halfway to the next off reading, rounded toward the stretch to a whole millimeter. An end stays if there's no such reading, or if the pipe between them is hatched. The picture and the list both use the new ends, so ranks may change. The places to dig, the hatching and the warnings don't.

## Writing a survey
A survey is a CSV file in UTF-8, with the columns `chainage_m`, `potential_mv` and `marker`, as in examples/native.csv. A row has a reading, a marker or both, and rows may come in any order. Potentials are whole millivolts, with their sign. **Leave a missing reading's potential blank,** since a code such as -9999 or 0 is taken for a real one.

Avoid ditto marks (`"`), since CSV takes two for the quotes around one cell, which swallows the rows between them. A survey is refused if a cell has a line break, and at least as many commas as separate the header's columns. Commas between two more ditto marks in that row count too. A note on one line may have any number. A swallowed row that was typed with too few commas can still pass for a note.

## Warnings
The command warns of markers that the native survey and this year's don't share, and of pipe whose shift is unknown. An ordinary slip can make bad pipe look protected, so it also warns of four kinds of doubt. The exit code is still 0, but a red line in the picture and a row under the list's header name the kinds, as in "Check the surveys: minus signs."

| Kind | There's a warning if |
|-|-|
| minus signs | more than half of a survey's readings are above 0 mV |
| on against off | off is at least as negative as on at more than half of the off readings where the aligned on trace has a potential |
| marker distances | alignment changes the distance between two neighboring shared markers by more than 10 m, and also by more than a tenth of the aligned distance |
| impossible readings | any off reading is below -3000 mV. It still counts, so that pipe may look protected |

Exactly half, 10 m, a tenth or -3000 mV gives no warning. **A smaller slip goes unnoticed,** such as minus signs missing from a third of a survey, a marker that's 25 m out between posts 300 m apart, or -2620 typed for -620. **With one shared marker, nothing checks its chainage or a survey's direction,** so a survey that was counted from the other end is compared with the wrong pipe.

A file that's cut short may end in -60 for -600, so there's a warning for each file whose last character is a digit from 0 to 9. Sound files may end that way too, so nothing else changes. End the last line to be rid of it. A file that's cut after any other character gets no such warning.

NOTES.md has the finer rules.

## What's proved
The proofs cover what's worked out from the three surveys, with or without `--halfway`. They take the surveys at their word, even where there's a warning, and don't promise that a run finishes. The rules are spelled out in src/rules.stet and src/listing_rules.stet.

- **Alignment.** A shared marker, and any reading taken there, lands exactly on this year's chainage, and the off survey never moves. Everything else is stretched in proportion between shared markers, to the nearest millimeter, or slides with the outermost one. Chainage never decreases, potentials don't change, and each trace is broken exactly at its gaps. Every marker has one place, with a true record of which surveys have it.
- **Refusals to align.** Surveys are refused only if they share no marker, or two shared markers contradict each other, and the reason that's found is true. A marker that the on survey has and the off one lacks is judged by its estimated place.
- **Shading.** An off reading is shaded exactly when its shift is under 100 mV, with no rounding of the native potential. Two neighbors share a stretch exactly when both are short and neither the off nor the native survey has a gap between them. Stretches end as described above, and never overlap each other, hatching or such a gap. `--halfway` changes no trace, and leaves just as many stretches, with the same worst readings and least shifts.
- **Hatching.** The pipe between two neighboring off readings is hatched exactly when one has no native potential, or either of those surveys has a gap between them. The pipe beyond an end of the off readings is hatched if any reading or marker is more than `--gap` beyond it. A shorter overhang isn't.
- **Doubts.** Each kind is found exactly when its rule is met, with the right counts, markers and chainages. Each finding gets one warning, and the words for the red line and the list name just the kinds that were found. The other rules hold regardless.
- **The list.** It has each stretch once, and its order, ranks, totals, shifts, potentials and markers are as described above. A short row's offset lands exactly on the stretch's worst reading.
- **The command.** The surveys are never mixed up, `--gap` and `--halfway` are used as given, and all the output comes from the one profile that these rules are about. There's a warning for each marker that's in only one survey, and for just those files whose text, as read, ends in a digit. The warnings about files come first and the doubts last. As many lines are logged as there are warnings, after alignment and before any other output. With `--out`, the list is printed only after the saving step has succeeded.

## What's only tested
- **Reading the files and the options** is tested on generated rows, with and without ditto marks.
- **All of the drawing** is tested by reading pictures back by their own scales and legend. It rounds to a hundredth of a pixel, or for the shading to whole pixels. The tests work out that marker labels and the red line fit on the page, and that the red line and the ranks cover nothing. No test renders a picture, so nothing checks that text is legible or that other text doesn't overlap.
- **Writing the list as CSV,** including `length_m` and the quoting, is tested by reading it back. That `--halfway` changes no listed potential, marker or offset, and no hatching or warning, is only tested too.
- **Most of the wording** is only tested, including the names and numbers in warnings, the summary, and the reason and survey that a refusal names. So are the exit codes, the warnings about unknown pipe and about markers that only on and off share, and that each logged line carries its warning.
- **Saving** the picture, whole and under the right name, is tested with simulated kills, power cuts and disk faults, and with links on a real disk.

The shading, the halfway ends and the list are also compared with plain models. test/run.sh runs the built program on the example above, and on a 1,000 km line from examples/make-surveys.sh.

Overflow, indexes and the rising order of a survey's readings are checked at run time. A failed check stops the program with exit code 101 and no picture or list, though with `--list` the picture may have been saved already. It isn't proved that none can fail. The input's ranges are meant to keep overflow out of reach, and the largest numbers that they allow are tested.
