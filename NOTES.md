# Notes

## Open questions about the spec

- **What does a supplied history look like?** The spec gives no format. It's plain text with one
  call or return on each line, and the order of the lines is the order in time. Values are whole
  numbers.
- **How do the objects start?** A queue and a set start empty, and a register starts at 0. A queue
  is first in, first out, has no capacity, and answers `empty` in place of blocking.

## Rules that must always hold

1. An ordering that I'm shown has every completed call exactly once.
2. It never reverses two calls that didn't overlap.
3. Made one at a time in that order, the calls get the results that were recorded.
4. A structure that behaved is never blamed. In particular, a call that never returned may have
   happened or not.
5. If the search runs out of budget, I'm told "undecided", and never given a guess.
6. A failing prefix really fails, and unless I'm told otherwise, no shorter one does.
