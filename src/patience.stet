// When the search should start again. It goes by dead ends and never by the clock, so that the same
// input always gives the same fill.

// A try lasts until the whole search has met more than `limit` dead ends. The first limit is a
// second or so of work, so that a grid which is quick to fill never loses its work to a restart.
// `span` is how many more are allowed at a time after that.
pub data Patience { limit: Size = 20_000, span: Size = 1000, has_restarted: Bool = false }

pub fn Patience.has_run_out(self, dead_ends: Int) -> Bool { dead_ends > @limit }

pub fn Patience.extend(edit self, dead_ends: Int) { @limit = max(@limit, dead_ends + @span) }

// Each try gets longer than the last, so one of them is long enough to end the search.
pub fn Patience.start_again(edit self, dead_ends: Int) {
  @span += @span / 2 + 1
  @extend(dead_ends)
  @has_restarted = true
}
