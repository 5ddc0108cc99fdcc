// Decides which pattern to pay for next.
import ./grid { blank }
import ./pattern { agrees, fits }

fn blanks_in(wanted: [u8]) -> Int { wanted.count(letter => letter == blank) }

// The slot with the fewest blanks goes first. It should have the fewest candidates, so it's the
// likeliest to have none, which is the most that a budget that runs out can tell the setter.
//
// A broader pattern answers more slots but brings a longer list. So a slot's own pattern is asked
// only while the budget could pay for every waiting one twice, which leaves room for refusals.
// After that, one request answers all the slots of a length.
pub fn next_lookup(waiting: [List<u8>], requests_left: Size) -> List<u8> {
  require not waiting.is_empty()
  claim any wanted in waiting { agrees(result, wanted) }

  tightest =
    waiting.min_by(wanted => (blanks_in(wanted), -wanted.size)) else panic("none is waiting")
  if requests_left >= 2 * waiting.size {
    broadest_over(tightest, waiting)
  } else {
    shared_letters(tightest, waiting)
  }
}

// The broadest of the waiting patterns that take in `narrow`, so that one request answers both.
fn broadest_over(narrow: [u8], waiting: [List<u8>]) -> List<u8> {
  claim agrees(result, narrow)

  var broadest = copy narrow
  for wanted in waiting {
    if fits(wanted, narrow) and blanks_in(wanted) > blanks_in(broadest) { broadest = wanted }
  }

  broadest
}

// `narrow` with only the letters that all the waiting patterns of its length have too.
fn shared_letters(narrow: [u8], waiting: [List<u8>]) -> List<u8> {
  claim agrees(result, narrow)
  claim every wanted in waiting {
    if wanted.size == narrow.size { agrees(result, wanted) }
  }

  List.filled_by(narrow.size, at => {
    is_shared = waiting.all(wanted => wanted.size != narrow.size or wanted[at] == narrow[at])
    if is_shared { narrow[at] } else { blank }
  })
}
