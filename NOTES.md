# Notes

## Open questions
None.

## Rules that must always hold
1. Every entry in my fill is a word that counts, even one that I fixed myself. A word counts if it's
   in the last answer whose pattern it fits, of this service's answers that are young enough. I'm
   never told that a slot has no words, or that my grid has no fill, unless those answers show it.
2. A word only goes in a slot if it has the slot's length and agrees with every fixed letter.
   Entries that cross share a letter, and my blocks and letters stay in the columns where I typed
   them.
3. No fill has a banned word, or the same word twice, however its entries got there.
4. The service never gets more requests than my budget, whatever goes wrong.
5. I never pay again for a pattern that has been answered in this run, or for a saved answer until
   it's too old, however the run that saved it ended. A ban never costs me an extra request.
6. The service is never called faster than its limit, or during a wait of 31 days or less that it
   asked for, by one run or by runs that share a file.

## Other rules

### The sketch
- An entry is a run of two or more white squares. A sketch with no entries, or with a white square
  that's in none, is bad input. Case is ignored, and so are blank lines above and below the grid,
  which aren't counted as rows.
- Only the first complaint is made. They go in this order: a row's characters or length, the first
  row that's indented differently, a square in no entry, a repeated entry, a banned entry, and then
  the cache file. One about the sketch costs no request and creates no file.
- A complaint names the first entry at fault, by number and with across before down, as in "1 across
  and 2 across are both CAT" or "1 across is CAB, which is banned".
- A ban on an empty word, or on one with anything but A to Z, is bad input. A ban lasts for one run.

### The lookups
- A word from the service may be in any case. It's dropped if it has anything but A to Z, or doesn't
  fit the pattern that was asked.
- Finding a slot with no words doesn't end the lookups, so that one run reports all such slots.
- A 429 is tried again until the budget is spent. So is a 408, a 5xx, an unreadable answer, a failed
  connection or 30 s of silence, but the fourth of those since the last answer ends the run. An
  answer that keeps coming may take any time.
- Any other status but 200 ends the run at once, even a 404 or a redirect. So does a 200 of over
  16 MB, or a connection that can't ever work, as with an untrusted certificate.

### Waiting
- After a failed request the command waits 1 s, doubling up to 1 minute, or for a `Retry-After` if
  that's longer. Each answer, and each new run, starts again from 1 s.
- A `Retry-After` counts whatever response it comes with, even an answer or one whose body broke
  off. Only a response's first is read. A date there goes by the `Date` header, or by the local
  clock if there's none. A later run on the same file says that it's waiting for what's left.
- Whether a wait is over 31 days goes by its whole length, however little is left of it. After one,
  an unanswered slot means exit 4 even if the budget is spent too.
- Every request counts against the rate limit until a whole period after it has ended, or after it
  was sent if a kill cut it off. Earlier runs' requests count against this run's `--rate` and
  `--per`, but not its budget. The wait for the rate limit is what's left after any other wait, and
  is announced in whole seconds, rounded up.
- Time between runs goes by the machine's date, and a request or a wait that's dated in the future
  counts from now. `--max-age` affects neither, and a run that needs no request never waits.

### The search and the report
- A stuck slot may go ahead of one with fewer candidates, even before the search starts again.
- If any slot has no words, has only banned ones or went unanswered, there's no search, and each
  kind is listed apart, under "No possible words:", "Only banned words:" or "Not answered:".
- If every slot has words but there's no fill, the report lists the slots that ran out of words in
  all of the search's tries, those that did so most often first. That list is never empty, and is
  headed "No possible words that agree with the other entries:". When slots have too few words
  between them, the one that's listed is never a wholly fixed entry.
- With every slot answered and no fill, the report begins "The grid has no fill." But if the ban took
  a word from some slot, and no slot is without words altogether, it begins "The grid can't be filled
  from the words that aren't banned." That doesn't promise a fill without the ban, as there's no
  second search. Both exit with 1, so a script has to read the first line.

### The cache file
- A saved answer counts just as one from this run does, even an empty list. Which came last goes by
  the order they were saved in, even if the clock was set back.
- Age runs from an answer's arrival to this run's start, and using an answer doesn't renew it. One
  that's exactly `--max-age` old is still used, and so is one that's dated no further ahead than that.
- An answer that's too old is gone for good once a run that it's too old for gets an answer to the
  same or a broader pattern. Any other answer stays. The run frees the space at its end, by putting
  a new file in the old one's place, so a symbolic link follows it and a hard link doesn't. If that
  fails, the run says so and carries on.
- A kill loses at most the response that was arriving. An answer's `Retry-After` is saved ahead of
  its list, but a refusal's can't be read until its body has ended.
- If a save fails, the run says so, sends nothing more and prints no report. That includes a file
  that opens but has no room, even a new one, and one that's removed or replaced during the run. A
  wait that couldn't be saved isn't known to the next run.
- An empty file starts a new cache, as a missing one does. It belongs to `DICTIONARY_URL` as that's
  spelled. Neither the token nor the address is written to it, since an address may hold a key.
- A file can't be used if it belongs to another address, isn't a cache, can't be read or written, is
  in use by another run, or is damaged other than by a kill or a failed save. One that's been cut
  short or added to is damaged. A killed run never blocks the next.
- Two kinds of harm go unnoticed. If the byte that starts a record becomes exactly 0xE9, it looks
  like a save that a kill cut off: the file is accepted, all that was saved from there on is ignored,
  and the next save erases it. And if the file is overwritten in place during a run, with something
  of exactly its size, that run doesn't exit with 5, though its saves are lost. The next run refuses
  the file if what's left isn't a whole cache.
