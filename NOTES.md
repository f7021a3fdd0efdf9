# Notes

## Open questions about the spec
- **What are the practice's rest rules?** SPEC.md gives none, so they are settings. By default, a
  stretch of duty lasts at most 49 hours, only a break of 11 hours ends it, any 7 days hold at most
  96 hours, and a long night earns 12 hours of recovery.
- **Who makes the roster in the first place?** Here it's a planner, who has an account that takes no
  call. The planner can fill empty hours and take a midwife off, without asking her. She is told.
- **Does a midwife come off the roster when she reports a long night?** Not here, since the phone
  would then ring nowhere. She stays on it until someone agrees to take over, and her hours within
  the recovery count as uncovered.
- **What if the last confirmation comes after the hours have begun?** Half a swap isn't what was
  agreed, so it lapses. But cover for a duty that's under way would then be impossible. So a part
  that's picked in the recovery dialogue, or that starts `now`, runs from the minute of agreement.

## Rules that must always hold
1. I'm never first call and backup at the same moment, and nobody shares my role with me.
2. A swap happens whole or not at all.
3. No swap moves my hours, or gives me any, unless I agreed to that very swap.
4. I'm never handed hours that break a rest rule, judged at the moment that I get them.
5. Every uncovered minute is reported, and no covered one is, even when the clocks change.
6. What the line has confirmed is still there after a crash.
