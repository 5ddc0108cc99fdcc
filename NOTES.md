# Notes

## Open questions
None.

## Rules that must always hold
1. Every across and down entry in my fill is a word that the service confirmed, even one that I
   fixed myself. No fill has a word that the latest answer on it left out.
2. Where two entries cross they share a letter, and my blocks and letters stay as I sketched them,
   in the columns where I typed them.
3. A word is accepted for a slot only if it has the slot's length and agrees with every fixed letter.
4. The service never gets more requests than my budget, whatever goes wrong.
5. I never pay again for a pattern that has been answered in this run. However a run ends, I never
   pay again for an answer that it saved, until that answer is too old.
6. The service is never called faster than its limit, or during a wait of 31 days or less that it
   asked for, by one run or by runs that share a file.
7. I'm never told that a slot has no words, or that my grid has no fill, unless the service's
   answers show it. They don't if the words that count give a fill without a repeat.
8. No fill that I'm given has the same word twice, across or down, whether I fixed the entries, the
   search chose them or crossings forced them.
9. Every word in my fill, and every "no words" or "no fill", rests only on this service's answers
   that are young enough.
10. No fill that I'm given has a banned word, across or down, whether the search chose it or
    crossings forced it.
11. A ban never costs me an extra request.

## Other rules
- An entry is a run of two or more white squares. A sketch with a white square that's in no entry,
  or with no entries, is refused before any request is sent.
- So is a sketch in which two wholly fixed entries are the same, if nothing else is wrong with it.
  Going by number, with across before down, the complaint names the first entry that repeats an
  earlier one, after that earlier one: "1 across and 2 across are both CAT".
- The complaint about indents names the first row whose spaces and tabs differ from the first row's.
  It comes after those about any row's characters or length, and before all others. Blank lines above
  and below the grid are ignored, and aren't counted as rows.
- Case is ignored. A word from the service is dropped if it has anything but A to Z, or doesn't fit
  the pattern that was asked.
- Finding a slot with no words doesn't end the lookups, so that one run reports all such slots.
- Slots whose lookups went unanswered are listed apart from those with no words.
- If every slot has words but they can't all agree, or can only by repeating one, the report lists
  the slots that ran out of words in the search, those that did so most often first. That list is
  never empty, and is headed "No possible words that agree with the other entries:".
- When slots have too few words between them, the one that's left without is listed. That's never
  an entry that the setter wholly fixed.
- Only whole words count as repeats, so CAT and CATS may both appear.
- A stuck slot may go ahead of one with fewer candidates, even before the search starts again. The
  report's counts of dead ends include those from before it did.
- Every list from the service is taken to be complete, since it never caps or pages them.
- After a failed request the command waits 1 s, doubling up to 1 minute, or for as long as
  `Retry-After` says if that's longer, even if the response's body broke off. A date there goes by
  the response's `Date` header, or by the local clock if it has none.
- A `Retry-After` that comes with an answer delays the next lookup too. If a response has several,
  only the first is read.
- After a mistaken wait of over 31 days, an unanswered slot means exit 4 even if the budget is spent
  too. That request still counts against the rate limit.
- A 429 is retried until the budget is spent. A 408, a 5xx, an unreadable answer, a failed
  connection or 30 s of silence is retried too, but the fourth of those since the last answer ends
  the run. An answer that keeps coming may take any time.
- Any other status but 200 ends the run at once, even a 404 or a redirect. So does a 200 of over
  16 MB, or a connection that can't ever work, as with an untrusted certificate.
- A request counts against the rate limit until a whole period after it has ended.
- A wait for the rate limit is what's left after any wait for a failure or a `Retry-After`. If that's
  over 5 s, it's announced as it begins, rounded up to a whole second.
- Runs that don't share a `--cache` file know nothing of each other's answers, requests or waits.

With `--ban WORDS`:
- An empty word, or one with anything but A to Z, even a space, is bad input.
- So is a sketch with a wholly fixed entry that's banned, if nothing else is wrong with it. The
  complaint names the first by number, with across before down: "1 across is CAB, which is banned".
- A ban lasts for one run. Banned words are saved to the cache like any others.
- A slot whose words are all banned is listed under "Only banned words:", apart from those with no
  words and those that went unanswered. There's then no search.
- If all is answered and there's no fill, the report begins "The grid can't be filled from the words
  that aren't banned." That doesn't promise a fill without the ban, as there's no second search.
  It's still "The grid has no fill." if a slot has no words at all, or if the ban took none from any
  slot. Both exit with 1, so a script has to read the first line to tell them apart.

With `--cache FILE`:
- A saved answer counts just as one from this run does, even an empty list. It costs no budget and
  no wait, and lookups are planned for the unanswered slots only.
- Each answer is saved before the next request or the search starts. A kill loses at most the
  answer that was arriving. A `Retry-After` is saved ahead of the list that it comes with, but a
  refusal's can't be read until its body has ended, so a kill before then loses it.
- If a save fails, the run says so, sends nothing more, prints no report and exits with 5. A file
  that opens but has no room is a failed save, even a new one. So is one that's removed or replaced
  during the run. A wait that couldn't be saved isn't known to the next run.
- Age runs from an answer's arrival to this run's start, and using an answer doesn't renew it. One
  that's exactly `--max-age` old is still used, but `0s` uses none from earlier runs.
- An answer that's dated in the future is used if it's no further ahead than `--max-age`.
- Which answer arrived last goes by the order they were saved in, even if the clock was set back.
- An answer that's too old answers no slot, and neither confirms nor withdraws a word. It's gone for
  good once a run that it's too old for gets an answer to the same or a broader pattern. Any other
  answer stays.
- A run frees the space of such answers at its end, by putting a new file in the old one's place. So
  a symbolic link follows it, and a hard link doesn't. If that fails, the run says so and carries on.
- A run keeps to an earlier run's `Retry-After`, whatever status it came with, and says that it's
  waiting. It silently ignores one that was for over 31 days, however little of it is left. The
  command's own growing wait after a failure starts afresh in each run.
- Earlier runs' requests count against this run's `--rate` and `--per`, but not its budget. One that
  a kill cut off counts from when it was sent, or a moment later. `--max-age` affects neither waits
  nor counts, and a run that needs no request never waits.
- Time between runs goes by the machine's date. A request or a wait that's dated in the future
  counts from now.
- A missing or empty file starts a new cache, which belongs to that `DICTIONARY_URL`, as it's
  spelled. Neither the token nor the address is written to it, since an address may hold a key.
- A file is bad input, and is left unchanged, if it belongs to another address, isn't a cache, can't
  be read or written, is in use by another run, or is damaged other than by a kill or a failed save.
  One that's been cut short or added to is damaged. A killed run never blocks the next.
- Two kinds of harm go unnoticed. If the byte that starts a record becomes exactly 0xE9, it looks
  like a save that a kill cut off: the file is accepted, all that was saved from there on is ignored,
  and the next save erases it. And if the file is overwritten in place during a run, with something
  of exactly its size, that run doesn't exit with 5, though its saves are lost. The next run refuses
  the file if what's left isn't a whole cache.
- Complaints about the sketch come before those about the file, and create no file.
