# Notes

## Open questions for the owner
- **Does a shift have a direction?** Here it does: shift is native minus off. An off potential that is 150 mV *less* negative than native has a shift of -150 mV and is shaded, since that pipe isn't protected.
- **What is a gap?** SPEC.md gives no distance. Here it's two neighboring readings of one survey that are more than 10 m apart as walked, and `--gap` changes that. A gap in the off or the native survey ends a stretch. One in the on survey only breaks the on trace, since the shift doesn't depend on it.
- **Which is "the current survey" if on and off disagree about a marker?** Here it's the off survey. The on survey is aligned to it first, which changes nothing if they come from one walk. A marker in either of them then counts as one of the current survey's.
- **What about pipe whose shift can't be told?** That's a gap in the off survey, or a part of it that the native survey doesn't cover. It isn't shaded. It's reported and hatched, so that nobody takes it for protected pipe.

## Rules that must always hold
1. After alignment, a marker that both surveys share is exactly where the current survey has it.
2. Alignment never makes chainage run backward.
3. A marker that's in only one survey is reported, and never moves anything.
4. A reading is inside a shaded stretch exactly when its shift is under 100 mV. Rounding to whole millivolts never changes which side of 100 mV it's on.
5. Shaded stretches are as long as they can be, never overlap, and never cross a gap.
6. Between the ends of the off survey, pipe whose shift is unknown is never passed off as protected.
