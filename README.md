# crossfill

crossfill fills a crossword grid with words from a dictionary service that charges for each lookup.
You sketch the grid and set a budget of requests. It gives you a fill with no word twice, or else
lists the slots that stood in the way.

## Try it

A sketch has a line for each row, with letters A to Z, `.` for a blank and `#` for a block. This one
is examples/sketch.txt:

    SCENT
    .....
    ..S..
    .....
    .....

Build the program, and run it against a stand-in for the service. The stand-in listens on port 8080,
runs the rest of the command with `DICTIONARY_URL` set, and then stops.

    stet release -o out/crossfill
    python3 test/stand_in.py examples/words.txt 8080 out/crossfill --budget 10 examples/sketch.txt

The second command prints this. Its first line goes to standard error.

    crossfill: used 1 of 10 requests
    SCENT
    CANOE
    ARSON
    ROUSE
    FLEET

    1 across: SCENT
    6 across: CANOE
    7 across: ARSON
    8 across: ROUSE
    9 across: FLEET

    1 down: SCARF
    2 down: CAROL
    3 down: ENSUE
    4 down: NOOSE
    5 down: TENET

## Using it

Set `DICTIONARY_URL`, and run `out/crossfill --budget N SKETCH`. With no file, it reads the sketch
from standard input. Every row must begin with the same spaces and tabs as the first, and spaces
after a row are ignored. No two fixed entries may be the same, and none may be banned.

| Setting | Meaning |
|-|-|
| `--budget N` | The most requests to send, counting refused and lost ones. It's required. |
| `--rate N --per TIME` | The service's limit, as in `--rate 30 --per 1m`. The default is one a second. |
| `--cache FILE` | A file that keeps the answers between runs. It's created if it's missing. |
| `--max-age TIME` | How old an answer from that file may be. The default is `30d`, and `0s` uses none. |
| `--ban WORDS` | Words to keep out of the fill, in any case, as in `--ban cab,cot`. It can be repeated. |
| `DICTIONARY_URL` | The service's address. |
| `DICTIONARY_TOKEN` | A bearer token, if the service needs one. |

It exits with 0 for a fill, 1 if the grid has none or a ban leaves none, 2 for bad input, 3 if the
budget ran out, 4 if the service failed, and 5 if the output or the cache couldn't be written.

**The service** has to answer `GET /words?pattern=C.T` with all of its words that fit, as in
`{"words": ["cat", "cot"]}`. An answer also serves every narrower pattern, so `C..` answers `C.T`,
and one answered request for each length of entry is always enough. If answers disagree on a word,
the last one decides whether it counts.

**Waits.** The service can refuse with 429 or 503, and a `Retry-After` header. A wait of up to
**31 days** is sat out. A longer one is taken for a mistake: the run says so, keeps any answer that
came with it and sends nothing more, and later runs ignore it. A wait of more than 5 s for the rate
limit is announced on standard error.

**The cache** gets each answer as it arrives, so you can change the theme or stop a run, and pay only
for what's new. `--budget 0` works from the file alone. Runs on one file share the rate limit and
keep to each other's waits. A file that can't be used is bad input, and is left as it was.

**A ban** doesn't change what's asked or saved, so with `--cache` you can ban a word and try again
for free. Bans and repeats go by whole words, so neither banning nor using CAT rules out CATS.

**The search can be slow.** It tries the slots with the fewest candidates first, and if it keeps
meeting dead ends it starts again with the slots that had the most. The same input always gives the
same fill. It has no time limit, and the budget doesn't limit it. Most 15 by 15 grids that were tried
took a few seconds at most, but with a small dictionary some ran until they were stopped. A large
dictionary can be slow too: with 80,000 words, a themed grid took 18 s, and a harder one could take
far longer.

NOTES.md has the finer rules.

## What's proved, and what's only tested

These are proved for every sketch, whatever the service does. The proofs rest on Stet's libraries,
and don't say that a run ends or that it can't crash. With a cache, they start from the answers and
dates that were read from the file, and suppose that the clock hasn't been set back.

- The slots are exactly the grid's runs of two or more white squares, and a word fits a slot exactly
  when it has the slot's length and fixed letters.
- A run makes no more HTTP calls than its budget, and never asks for a pattern that's covered by an
  answer that it can use.
- By this machine's clock, no request starts over the rate limit, or during a wait of up to 31 days
  that was read from a response. A longer wait ends that run's lookups.
- A run uses no saved answer that's too old, and no file that's marked as another address's. It
  sends nothing more once the step that saves a request or a reply has failed.
- "The grid has no fill" and "No possible words:" are only said if the answers show it, whatever is
  banned. A report only blames the ban if it took a word from a slot and the rest give no fill.
- Once the lookups have ended, the exit code matches the report, or is 5 if that couldn't be written.

Every fill is **checked as the program runs**: each entry must be a word that counts, that isn't
banned and that isn't repeated, and your blocks and letters must be unchanged. It's proved that no
fill is printed without passing, and one that failed would crash the run. Entries that cross share a
letter because they're read from the same square.

The rest is **only tested**. That includes reading sketches, options and `Retry-After` headers,
retrying failures, and the messages about waits. It includes that the cache file gets the right
answers and times and gives them back, that a failed write is noticed, and that the file survives a
kill or a power cut. Only tests show that an HTTP call reaches the service at most once, that one
request for each length is enough, that the search ends in good time, and that a report lists every
slot that it should.

`stet prove` checks the proofs, and `stet test --scripts` runs the tests. slow/seeds.sh tries the
hardest grid on more dictionaries.
