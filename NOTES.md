# Notes

## Open questions for the owner
- **Is a CT above the table's highest entry "extrapolated"?** It gets that highest entry's credit and
  never more, since the water passed that CT on its way. A temperature or pH beyond either end of
  the table earns nothing, even on the side that's usually favorable, and so does a CT below the
  lowest entry.
- **What does a basin earn with no flow?** Nothing. Contact time has no value then, and a dead flow
  meter also reads zero. So a plant that stops at night gets no credit for the day. The report
  lists those periods as "no flow".
- **Is a sensor that keeps logging the same value stale?** No. Only a reading's age makes it stale.

## Rules that must always hold
1. A reading between table entries gets the least favorable neighboring value.
2. Nothing is extrapolated: I never get a credit that my table doesn't give.
3. Contact time is volume over flow, times the baffling factor, and rounding never adds to it.
4. A basin earns nothing while any of its sensors is missing or stale.
5. The report shows every gap.
6. A day is reported at its worst moment, however short that moment was.
7. Credits are only added across basins at one and the same moment.
