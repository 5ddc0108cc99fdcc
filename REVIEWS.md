# Reviews

## 2027-01-07, after `--ban` (eaab4c8)

**No bug found.** All of this was tried on the built program, against a scripted service.

- 40,000 random grids of up to 5 by 5, with and without a ban, against a separate solver. The fills,
  the reports and the complaints about banned entries were right. A ban never changed the requests,
  and `--budget 0` on its cache file gave the answer of a run with no ban.
- 15 by 15 grids with theme entries and up to 133,000 words, and 25 rounds of banning words from the
  last fill and trying again.
- Odd sketches, bans, options, addresses and tokens. Broken, oversized and misshapen responses, and
  `Retry-After` in many forms.
- Cache files cut at every length, damaged at every byte, linked, and removed or replaced in use.
  Signals during a request and a wait, four runs at once, the rate over several runs, and closed or
  full outputs.

Not tried: HTTPS, a power cut, or a change of the machine's date.

### For the owner to decide

I saw each of these. NOTES.md or README.md allows for the first five.

1. **A word that the service has withdrawn comes back.** Run `...` with `--cache`, and cab and cat.
   The service drops cab. `CA.` with `--max-age 0s` pays for a new answer and gives CAT. But the
   next plain run of `CA.` gives CAB, with no warning, until the older answer is 30 days old. Should
   the newer answer win?
2. **One mistaken `Retry-After` stops a cache file's lookups for good.** After a 429 that gives a
   Unix time in place of seconds, every run that needs a request says "waiting 999999999s", even
   with `--max-age 0s`. The only way on is a new file, and paying for its answers again. Should
   there be a longest wait, or a way to clear one?
3. **A ban is blamed for a grid that has no fill anyway.** The rows `AT` and `..`, with an, at, ox
   and to, give "The grid has no fill." With `--ban ox` they give "The grid can't be filled from the
   words that aren't banned.", so the setter may lift the ban for nothing.
4. **A ban can make a hard search much slower, with no sign of progress.** A blank 15 by 15 grid
   with 15,000 words took 3 s. Banning one word of its fill took up to 21 s, and banning 50 short
   words had half of the runs still going when I stopped them at 8 s. With 20,000 words or more, no
   run took that long.
5. **A kill can lose a refusal's wait.** If a 429 with `Retry-After: 60` stalls in its body and the
   run is killed, the next run asks at once.
6. **Two kinds of harm to a cache file go unnoticed,** though NOTES.md makes no exception for them.
   I had to aim at both, so I don't count them as bugs. If the byte that starts a record becomes
   exactly 0xE9 (the first is at offset 19), the file is accepted, and the next save erases the
   answers from there on. And if it's overwritten in place during a run, with something of exactly
   its size, the run exits with 0 and not 5, and the next run refuses the file.

## 2027-01-07, a second look (33d6f0f)

**No bug found.** This tried the built program where the review above didn't.

- HTTPS, with TLS 1.2 too, a token and a key in the address. Certificates that are untrusted, expired
  or for another host. IPv6, a 103 ahead of the answer, trailers, and a 429 with an unreadable body.
- Cache files with their dates moved by an hour to ten years either way, as if the clock had changed,
  and a daily limit that runs out during a run. Odd file names, and a private file staying private.
- A kill, a full disk and a disk error at each write, sync and rename of a run, the freeing of space
  included. The earlier answers always stayed usable. Signals during the search, and a run that's
  suspended for 35 s during a request.
- 640 themed 15 by 15 grids, with 30,000 to 83,000 words taken from English manuals and source code,
  against a separate solver. Where both finished, they agreed on whether there's a fill.

Not tried: a real power cut, or a change of date during a run.

### For the owner to decide

I saw each of these. None breaks SPEC.md or NOTES.md.

1. **The search can run for minutes on a grid that has a fill, even with a large dictionary.** README.md
   only warns of small ones. With about 80,000 words, few of them short, 39 of 400 runs were still
   going at 10 s. I gave ten of those 3 minutes, and five didn't finish. A solver that favours the
   slots that have failed most filled those five in under 5 s each. Held to fewest candidates first,
   as SPEC.md asks, it filled none in 20 s. Should that order give way, or the search have a time
   limit? This blank grid, with the words below, was still going at 3 minutes, and took that solver 2 s:

       top = """.......#....... .......#....... .......#....... ....#.....#....
                ###...#........ .....#....#.... ........#...### ...#.......#...""".split()
       rows = top + [row[::-1] for row in reversed(top[:-1])]
       letters = "e" * 12 + "taoins" * 7 + "hrdl" * 5 + "cumwfgyp" * 2 + "bvkjxqz"
       chance = random.Random(7)
       words = sorted({"".join(chance.choices(letters, k=k))
                       for k in [1, 3, 4, 5, 6, 7, 8, 9] for _ in range(6000)})

2. **A larger budget can turn an instant fill into a silent wait of a day.** Run `CA.#CO.#CU.` with
   cab, cot and cut, and `--rate 2 --per 24h`. `--budget 2` fills it at once, with one request.
   `--budget 6` pays for two, and then waits for the rate limit with nothing printed, so it looks
   hung. Should the lookups be planned for the rate too, or a long wait be announced?
3. **Two kinds of answer are paid for four times and thrown away,** and the run exits with 4. Each
   complaint gives advice that only a programmer could follow. Should they be accepted?
   - Over HTTPS, a whole `{"words": ["cab", "cat"]}` with no `Content-Length`, from a server that
     then hangs up without closing the TLS session. It's accepted over HTTP, or with that close. The
     complaint says to "set Request.allow_close_delimited".
   - `{"words": null}`, which is how some servers write an empty list. The complaint says to "give
     the field an empty default".
