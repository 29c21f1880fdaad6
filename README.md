# Polarization Shift Profile

Draws a buried pipeline's on, instant-off and native potentials as one SVG profile. It stretches the native survey between shared marker posts until it agrees with this year's on distance, and then shades each stretch where the off potential has shifted less than 100 mV from native.

## Running it
This builds the program, makes up three surveys and draws them:

    stet build
    cd tmp
    sh ../examples/make-surveys.sh
    ./main --native native.csv --on on.csv --off off.csv --out profile.svg

Without `--out`, it prints the SVG. `--gap METERS` says how far apart two readings may be before there's a gap between them (10 by default), and `--width PIXELS` gives a long line more room (1400 by default).

Each survey is a CSV file like this, in UTF-8. A row has a reading, a marker or both, and rows may come in any order. Potentials are whole millivolts, with their sign.

    chainage_m,potential_mv,marker
    0,-612,KP 0.0
    2.5,-615,
    3.75,,Road fence

Markers that the native survey and this year's don't share are reported on standard error, and so is pipe whose shift is unknown. The exit code is 0 if the picture was made, 1 if a survey is invalid or can't be aligned, 2 for a wrong option or an unreadable file, and 3 if the picture couldn't be written.

## Reading the picture
More negative potentials are higher up, and the off trace has to reach the dashed line. A shaded stretch goes from faint amber, for a worst shift just under 100 mV, to red, for none at all. Hatching means that the shift is unknown. Each stretch also has a tab above the plot, gray if it's unknown, which shows even where the stretch is thinner than a pixel. In a browser, point at a stretch or a marker tick for its exact chainage.

## What's proved
The proofs start from the three surveys as they were read, and stop at the profile that's handed to the drawing code. They hold for every run that gets that far, and take the files at their word: nothing checks that a sign or a marker's chainage is plausible. Most are claims on `Profile.new` in src/profile.stet, whose terms are in src/rules.stet.

**Alignment**
- A marker that two aligned surveys share has its tick exactly at the current survey's chainage, and so does any reading taken at that post. That goes for native against this year's, and for on against off. The off survey never moves.
- Every other reading and marker is stretched in proportion between the shared markers on either side, to the nearest millimeter, or slides with the outermost one. So a marker in only one survey moves nothing.
- Chainage never decreases, and no reading or marker passes a marker of its own survey.
- Each trace has all of its survey's readings with their potentials unchanged, and is broken exactly where two were more than `--gap` apart as walked.
- Every marker is listed once, with the surveys that have it.
- Alignment is refused only if two surveys share no marker, or two shared markers contradict each other. A marker that the on survey has and the off one lacks is judged by its estimated place.

**Shading**
- An off reading is inside a shaded stretch exactly when its shift from the aligned native trace is under 100 mV, judged with no rounding of the native potential. The shift isn't judged between off readings.
- Two neighboring readings share a stretch exactly when both are short and neither the off nor the native survey has a gap between them. Stretches never overlap.
- A stretch begins and ends at short readings, and no part of it is in a gap of either of those surveys.
- A stretch's least shift is that of its worst reading, rounded down.

**Hatching**
- Between the first and last off readings, every spot that the off or the native survey missed is hatched.
- If any reading or marker is more than `--gap` beyond an end of the off readings, all the pipe beyond that end is hatched. A shorter overhang isn't.
- The pipe between two neighboring off readings is hatched only if one of them has no native potential, or a gap is between them. Hatching begins and ends at off readings or at the ends of the line.

**The command**
- Each survey is the one loaded for its own option, the gap is `--gap`, and the profile that's drawn is the one that these rules are about.
- For each marker that's in only one survey, there's a warning that names it and that survey. As many lines are logged as there are warnings, before any picture is printed or saved. That each line carries its warning is only tested.

## What's only tested
- **Reading the CSV files and the options.** Generated rows are written out and read back.
- **All of the drawing,** which rounds to a hundredth of a pixel. Tests read whole SVG files back by their labeled scales and their legend, and check every trace, band and tick, on generated surveys and on the command's own output. They work out that marker labels fit on the page, but no test renders one, so nothing checks that text is legible or doesn't overlap.
- **The rest of the reports:** the chainage that they give, the warnings about unknown pipe and about markers that only the on and off surveys share, the summary, the error messages and the exit codes.
- **Saving.** `--out` is tried with kills, power cuts and disk faults in a simulation, and with links to a survey on a real disk.

The shading is also compared with a plain model on generated surveys.

## What's checked at run time
Overflow, indexes, and that a survey's readings are in rising order. A failed check stops the program with exit code 101 and no picture. It isn't proved that none can fail. The input's ranges are meant to keep overflow out of reach, and the largest numbers that they allow are tested.
