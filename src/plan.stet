// Decides which pattern to pay for next.
import ./grid { blank }
import ./pattern { agrees, fits }

fn blanks_in(wanted: [u8]) -> Int { wanted.count(letter => letter == blank) }

// The slot with the fewest blanks goes first. It should have the fewest candidates, so it's the
// likeliest to have none, which is the most that a budget that runs out can tell the setter. It's
// asked for by the broadest waiting pattern that takes it in, so one request answers both.
pub fn next_lookup(waiting: [List<u8>]) -> List<u8> {
  require not waiting.is_empty()
  claim any wanted in waiting { agrees(result, wanted) }

  tightest =
    waiting.min_by(wanted => (blanks_in(wanted), -wanted.size)) else panic("none is waiting")
  var broadest = copy tightest
  for wanted in waiting {
    if fits(wanted, tightest) and blanks_in(wanted) > blanks_in(broadest) { broadest = wanted }
  }

  broadest
}
