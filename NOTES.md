# Notes

## Open questions
- **May a stuck slot go ahead of one with fewer candidates?** The spec says fewest first. The search
  makes one exception: after it takes back a word that was blamed for a repeat, it goes straight to
  the slot that was stuck. Without that, some grids that are settled in a second run on and on.
- **Should the search have a time limit?** It has none, and prints nothing while it runs. A blank 15
  by 15 grid took under a second with 30,000 words, 95 s with 16,000, and was stopped after 5
  minutes with 18,000. It could give up at a limit and list its dead ends so far.
- **Should a run end when it's asked for a very long wait?** It waits for as long as `Retry-After`
  says, even years. It could report what it has learned, and exit with 4.
- **Should answers be kept between runs?** They aren't, so stopping a run loses all that it paid for,
  and so does changing a letter and running again. Nor does the next run know of the rate limit's
  count, or of a wait. A cache on disk would need a rule for when its answers are too old.
- **Does the service ever cap or page its lists?** Every list is taken to be complete, and other
  fields such as `next` are ignored. If one isn't, "no fill" may be wrong, with no warning.

## Rules that must always hold
1. Every across and down entry in my fill is a word that the service confirmed, even one that I
   fixed myself.
2. Where two entries cross they share a letter, and my blocks and letters stay as I sketched them.
3. A word is accepted for a slot only if it has the slot's length and agrees with every fixed letter.
4. The service never gets more requests than my budget, whatever goes wrong.
5. I never pay again for a pattern that has been answered.
6. The service is never called faster than its limit, or during a wait that it asked for.
7. I'm never told that a slot has no words, or that my grid has no fill, unless the service's
   answers show it. They don't if its words give a fill without a repeat.
8. No fill that I'm given has the same word twice, across or down, whether I fixed the entries, the
   search chose them or crossings forced them.

## Other rules
- An entry is a run of two or more white squares. A sketch with a white square that's in no entry,
  or with no entries, is refused before any request is sent.
- So is a sketch in which two wholly fixed entries are the same, if nothing else is wrong with it.
  Going by number, with across before down, the complaint names the first entry that repeats an
  earlier one, after that earlier one: "1 across and 2 across are both CAT".
- Spaces around a row are ignored, so indenting one doesn't move its squares.
- Case is ignored. A word from the service is dropped if it has anything but A to Z, or doesn't fit
  the pattern that was asked.
- A word that one answer lists counts for every slot that it fits, even if another answer left it
  out.
- Finding a slot with no words doesn't end the lookups, so that one run reports all such slots.
- Slots whose lookups went unanswered are listed apart from those with no words.
- If every slot has words but they can't all agree, or can only by repeating one, the report lists
  the slots that ran out of words in the search, those that did so most often first. That list is
  never empty, and is headed "No possible words that agree with the other entries:".
- When slots have too few words between them, the one that's left without is listed. That's never
  an entry that the setter wholly fixed.
- Only whole words count as repeats, so CAT and CATS may both appear.
- The cache lasts for one run, so a second run pays for its lookups again.
- After a failed request the command waits 1 s, doubling up to 1 minute, or for as long as
  `Retry-After` says if that's longer, even if the response's body broke off. A date there goes by
  the response's `Date` header, or by the local clock if it has none.
- A `Retry-After` that comes with an answer delays the next lookup too. If a response has several,
  only the first is read.
- A 429 is retried until the budget is spent. A 408, a 5xx, an unreadable answer, a failed
  connection or 30 s of silence is retried too, but the fourth of those since the last answer ends
  the run. An answer that keeps coming may take any time.
- Any other status but 200 ends the run at once, even a 404 or a redirect. So does a 200 of over
  16 MB, or a connection that can't ever work, as with an untrusted certificate.
- A request counts against the rate limit until a whole period after it has ended.
- The rate limit is counted for each run by itself. Two runs at once don't know of each other.
