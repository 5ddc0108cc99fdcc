# Notes

## Open questions
- **What does the service's API look like?** The spec doesn't say. The command uses the one in
  README.md, and takes each answer to be the whole list for its pattern. If the real service cuts
  long lists short, fills are still valid, but the command could give up on a grid that has one.
- **Should the cache outlast a run?** It doesn't, so a second run pays for its lookups again.
- **May a word appear twice in a fill?** The spec's rules allow it, so the command does too.
- **Does a refused or lost request count against the budget?** It does, since the service may
  have charged for it.

## Rules that must always hold
1. Every across and down entry in my fill is a word that the service confirmed, even one that I
   fixed myself.
2. Where two entries cross they share a letter, and my blocks and letters stay as I sketched them.
3. A word is accepted for a slot only if it has the slot's length and agrees with every fixed letter.
4. The service never gets more requests than my budget, whatever goes wrong.
5. I never pay again for a pattern that has been answered.
6. The service is never called faster than its limit, or during a wait that it asked for.
7. I'm never told that a slot has no words, or that my grid has no fill, unless the service's
   answers show it.
