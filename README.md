# crossfill

Fills a crossword grid with words from a dictionary service that charges for each lookup, without
going over a budget of requests or using a word twice. If it can't, it says which slots have no
possible words.

## Running it

    stet release -o out/crossfill
    python3 test/stand_in.py examples/words.txt 8080 &    # a stand-in for the service
    DICTIONARY_URL=http://127.0.0.1:8080 out/crossfill --budget 10 examples/sketch.txt

A sketch has a line for each row, with letters A to Z, `.` for a blank and `#` for a block. With no
file, it's read from standard input. No two of its fixed entries may be the same. The fill is
printed with a list of its entries.

    SCENT        SCENT
    .....        CANOE
    ..S..   ->   ARSON
    .....        ROUSE
    .....        FLEET

| Setting | Meaning |
|-|-|
| `--budget N` | The most requests to send, counting refused and lost ones. Required. |
| `--rate N --per TIME` | The service's limit, as in `--rate 30 --per 1m`. The default is one a second. |
| `DICTIONARY_URL` | The service's address. |
| `DICTIONARY_TOKEN` | A bearer token, if the service needs one. |

It exits with 0 for a fill, 1 if the grid has none, 2 for bad input, 3 if the budget ran out, 4 if
the service failed, and 5 if the output couldn't be written.

The service has to answer `GET /words?pattern=C.T` with all of its words that fit, as in
`{"words": ["cat", "cot"]}`. It can refuse with 429 or 503, and a `Retry-After` header.

## How it spends the budget

An answer also serves every narrower pattern, so `C..` answers `C.T`. The command first looks up the
sketch's patterns, and then backtracks, fewest candidates first, on cached answers alone. When the
budget is tight it asks for all the slots of a length at once, so **one answered request for each
length of entry is always enough**.

The budget doesn't limit the search's time. A blank 15 by 15 grid took under a second with 80,000
words, but with a third of those words the search often ran until it was stopped.

## What's proved

- A run makes no more HTTP calls than the budget, whatever the service does.
- No pattern is asked once it, or a broader one, has been answered.
- The pattern check accepts a word exactly when it has the pattern's length and fixed letters.
- A slot is listed under "No possible words:" only if the service answered a pattern that covers
  it, and sent no word that fits it.

## What's checked on every run

Before a fill is printed, each entry is checked to be a word that the service sent and to differ from
every other entry, and the sketch's blocks and letters to be unchanged. It's proved that no fill
skips this check. Crossing entries share a letter because both are read from the same square.

## What's only tested

- Finding the slots in a sketch, reading the service's replies, and printing the results.
- Refusing a sketch that has an entry twice.
- That each HTTP call reaches the service as at most one request.
- That the search finds a fill if there's one without a repeat, and that one request for each length
  is enough.
- Keeping to the rate limit, and waiting after a refusal.
