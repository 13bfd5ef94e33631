# Notes

## Open questions about the spec
- **Is an appearance a sponsor's or a board's?** It's taken to be the sponsor's: an unbroken run of frames in which some board of theirs is large enough. So a pan from one of their boards to the next is one appearance.
- **Can small boards add up to the size minimum?** No. Each board has to reach it alone, since two unreadable boards don't make a readable one.
- **Does closeness to the center change what's earned?** No. The spec gives contracts only a size and a duration minimum, so closeness is just reported.
- **Is a promise for a match or a season?** For a match. The next match owes the promise again, plus this match's shortfall. A surplus isn't banked, and nothing is remembered between runs.

## Rules that must always hold
1. Pixel and frame counts are exactly what counting one pixel at a time gives.
2. A board that's smaller than the contract's minimum earns nothing.
3. An appearance that's shorter than the contract's minimum earns nothing, and one that meets both minimums earns all of its frames.
4. Two boards that show one sponsor never double its seconds.
5. The proposed rotation never gives one slot to two sponsors.
6. A shortfall is never hidden: not by rounding, and not by a plan that can't cover it.
7. Damaged input is refused, and never turned into a report.
