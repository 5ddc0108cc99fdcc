# crossfill

Fills a crossword grid with words from a dictionary service that charges for each lookup, without
going over a budget of requests or using a word twice. If it can't, it says which slots have no
possible words.

## Running it

    stet release -o out/crossfill
    python3 test/stand_in.py examples/words.txt 8080 &    # a stand-in for the service
    DICTIONARY_URL=http://127.0.0.1:8080 out/crossfill --budget 10 examples/sketch.txt

A sketch has a line for each row, with letters A to Z, `.` for a blank and `#` for a block. With no
file, it's read from standard input. Every row must begin with the same spaces and tabs as the first,
and spaces after a row are ignored. No two of its fixed entries may be the same. The fill is printed
with a list of its entries.

    SCENT        SCENT
    .....        CANOE
    ..S..   ->   ARSON
    .....        ROUSE
    .....        FLEET

| Setting | Meaning |
|-|-|
| `--budget N` | The most requests to send, counting refused and lost ones. Required. |
| `--rate N --per TIME` | The service's limit, as in `--rate 30 --per 1m`. The default is one a second. |
| `--cache FILE` | A file that keeps the answers between runs. It's created if it's missing. |
| `--max-age TIME` | How old an answer from that file may be. The default is `30d`, and `0s` uses none. |
| `--ban WORDS` | Words to keep out of the fill, as in `--ban cab,cot`. It can be given more than once. |
| `DICTIONARY_URL` | The service's address. |
| `DICTIONARY_TOKEN` | A bearer token, if the service needs one. |

Before a wait of more than 5 s for the rate limit, it says how long on standard error, as in
`crossfill: waiting 86400s for the rate limit`.

It exits with 0 for a fill, 1 if the grid has none or a ban leaves none, 2 for bad input, 3 if the
budget ran out, 4 if the service failed, and 5 if the output couldn't be written or a save to the
cache failed.

The service has to answer `GET /words?pattern=C.T` with all of its words that fit, as in
`{"words": ["cat", "cot"]}`. It can refuse with 429 or 503, and a `Retry-After` header.

A wait of up to **31 days** is sat out. A longer one, in seconds or as a date, is taken for a
mistake. The run says so, keeps any answer that came with it and sends nothing more, so it exits with
4 if a slot is still unanswered. Later runs don't keep to such a wait.

## How it spends the budget

An answer also serves every narrower pattern, so `C..` answers `C.T`. The command first looks up the
sketch's patterns, and then backtracks, fewest candidates first, on cached answers alone. When the
budget is tight it asks for all the slots of a length at once, so **one answered request for each
length of entry is always enough**.

If answers disagree, the latest wins. Of those that are young enough and whose pattern a word fits,
the last to arrive decides whether it's a word, for every slot and for fixed entries too. That costs
no extra request.

A search that keeps meeting dead ends starts again, and then favors the slots that have had the most
of them. That costs no request, and the same input always gives the same fill.

The search has no time limit, and the budget doesn't limit it. Most 15 by 15 grids that were tried
took a few seconds at most, but with a small dictionary some ran until they were stopped. **A large
dictionary can be slow too:** with 80,000 words, a themed grid with wide corners took 18 s, and a
harder one could take far longer.

## Keeping answers between runs

With `--cache FILE`, each answer is saved as it arrives, and later runs use it for free. So you can
change the theme entries, stop a run or let it spend its budget, and pay only for what's new.
`--budget 0` works from the file alone. Runs on one file also share the service's rate limit, and
keep to each other's `Retry-After`.

A file belongs to one `DICTIONARY_URL`, and to one run at a time. One that can't be used is bad
input, and is left as it was. NOTES.md has the exact rules.

## Banning words

`--ban cab,cot` fills the grid from the other words. Case is ignored, and only whole words are
banned, so banning CAT leaves CATS. A sketch with a wholly fixed entry that's banned is bad input.

A ban doesn't change what's asked or saved, so with `--cache` you can ban a word and try again for
free. If it may be why there's no fill, the report says "The grid can't be filled from the words
that aren't banned". A slot that it leaves with nothing is listed under "Only banned words:".

## What's proved

These hold whatever the sketch is and whatever the service does. They rest on Stet's own libraries,
and don't say that a run ends, or that it can't crash. With `--cache`, what the service "answered"
includes the saved answers that are young enough. The proofs start from what was read from the file,
and that this is what earlier runs saved, in the order it arrived, is only tested.

A word "counts" if it's in the last of those answers whose pattern it fits.

**The sketch**
- Its slots are exactly its runs of two or more white squares, across and down, each once and
  numbered as in a newspaper. Every white square is in one. The proof starts from the rows once
  they're trimmed and in capitals.

**The requests**
- A run makes no more HTTP calls than the budget. Each is a GET of `/words?pattern=` and the pattern
  that the cache then files its answer under.
- No pattern is asked once it, or a broader one, has been answered.
- A word only comes from the list in a 200, and none there that fits and is all letters is lost
  unless a later answer leaves it out.
- A status other than 200, 408, 429 or 5xx ends the lookups, whatever becomes of the body.
- So does a wait of over 31 days that was read from a `Retry-After`. The run doesn't sit it out, or
  put a slot that's left unanswered down to the budget.
- The pattern check accepts a word exactly when it has the pattern's length and fixed letters.
- When a request starts, fewer than `--rate` others have ended in the last `--per`, and every wait
  that was read from a `Retry-After` is over, even one that came with an answer. That's by this
  machine's monotonic clock. A request that was given up on could still reach the service later.

**The cache file**
- No saved answer is used that was older than `--max-age` when the run started, and with `0s` none
  is used at all. Every other one is used, unless it's dated in the future. That the run's start is
  timed correctly is only tested.
- A file is only used if it's marked as belonging to this service's address.
- The rule on `--rate` and waits also counts the file's requests and its last wait, by their saved
  dates. Dates that are out of order or in the future, as when the clock is set back, are only
  tested. A saved wait of over 31 days is the exception, and is dropped before the lookups start.
- The step that saves a request succeeds before it's sent, and the one that saves a reply before the
  next request or the search. If one fails, nothing more is sent, no report is printed, and the exit
  code is 5. What those steps write is only tested.

**"The grid has no fill"**
- It's only said if every way to fill the blanks either repeats an entry, or has one that the
  service was asked for and that doesn't count. So the search never passes over a fill.
- A slot is listed under "No possible words:" only if the service answered a pattern that covers
  it, and no word that counts fits it.
- A report without a fill always lists a slot, so the list of dead ends is never empty.

**A ban**
- A ban never costs an extra request. What's proved of that is that the lookups start from the same
  patterns, limits and saved answers, whatever is banned. That they then send the same requests is
  only tested.
- A sketch with a wholly fixed entry that's banned is refused before any lookup, and before the
  cache file is opened.
- "The grid can't be filled from the words that aren't banned" is only said if that's true, and a
  banned word counts and fits a slot. The grid may have no fill without the ban either.
- A ban alone never leads to "The grid has no fill" or "No possible words:".
- A slot is listed under "Only banned words:" only if it was answered, and every word that counts
  and fits it is banned.

**The output**
- The grid and entries that are printed are those of the fill that was checked. Apart from `--help`,
  nothing but the report goes to standard output.
- Once the lookups have ended, the exit code is 5 if the report couldn't be written. Otherwise it's
  0 exactly for a fill, 1 exactly for no fill with every slot answered, 3 for a spent budget and 4
  for a failed service. It's only 3 if the whole budget was used and a slot is still unanswered.

## What's checked on every run

Before a fill is printed, each entry is checked to be a word that counts, that isn't banned and that
differs from every other entry, and the sketch's blocks and letters to be unchanged. It's
proved that no fill skips this check, and that one which passes has a letter in every blank. A fill
that failed it would crash the run. Crossing entries share a letter because both are read from the
same square.

## What's only tested

- Splitting a sketch into rows, and which sketches are refused, as for uneven indents or for having
  an entry twice.
- Splitting `--ban`'s lists into words and ignoring their case. The proofs and the check on each
  fill start from those words.
- Which `--ban` lists are refused, which banned entry is named, and that banned words are saved too.
- That each HTTP call reaches the service as at most one request.
- That a good answer is accepted, however slowly it comes.
- Reading `Retry-After`, and that it isn't lost with a refusal whose body broke off.
- Which failures are tried again, and the growing wait between tries. Also that no wait is longer
  than it has to be, and what's said about waits on standard error.
- That the search ends, with a fill that passes the check if there is one, and that one request for
  each length is enough.
- The order in which slots and words are tried, when the search starts again, and how long it takes.
  Only the picking of an open slot with the fewest candidates is proved. That's the order until the
  search starts again, and NOTES.md has the exception to it. slow/seeds.sh tries more hard grids
  than the ordinary tests do.
- Which slots are listed as dead ends, as unanswered or as having only banned words, with their
  counts and order.
- That every slot without words is listed.
- That answers, requests and waits are saved with the right times and read back, and which old
  answers a new one replaces. Generated series of runs are compared with a slow model.
- That a kill, a power cut or a failing disk leaves a usable file with its earlier answers, that
  other damage is noticed, and that one run at a time uses a file. NOTES.md has two kinds of harm
  that aren't noticed.
- That a file which is refused is left unchanged, and that the token isn't written.
