// What each reply means for the next request: how long to pause before it, or to give up.
import backoff
import ./messages { say }
import ./pace { Pause, is_mistaken, longest_wait_days }
import ./service { Reply }

const max_outages = 4

// The requests that have failed since the last answer. `outages` leaves out those that found the
// service busy, since only the budget limits them.
pub type Setbacks { failures: Int = 0, outages: Int = 0 }

pub type NextStep = go_on(Pause) | give_up(why: Text)

pub fn Setbacks.new() -> Setbacks { Setbacks {} }

// Counts a reply, and tells the setter what was wrong with it. A refusal is left to be explained as
// the reason for giving up.
pub fn Setbacks.note(edit self, reply: Reply) {
  if is_mistaken(reply.wait()) {
    say("the service asked for a wait of over {longest_wait_days} days, which is a mistake")
  }

  match reply {
    :words(_, _) => self = Setbacks.new()
    :busy(_) => @note_failure("the service is busy")
    :down(why, _) => {
      @note_failure(why)
      @outages += 1
    }
    :refused(_, _) => {}
  }
}

fn Setbacks.note_failure(edit self, why: Str) {
  say("a lookup failed: {why}")
  @failures += 1
}

// What to do after the reply that was noted last, if there's more to ask.
pub fn Setbacks.next_step(self, reply: Reply) -> NextStep {
  match reply {
    :refused(why, _) => :give_up(why)
    :down(why, _) if @outages == max_outages => :give_up(why)
    _ if is_mistaken(reply.wait()) => :give_up("its Retry-After is too long")
    :words(_, _) => :go_on(:asked(reply.wait()))
    :busy(_) | :down(_, _) => {
      growing_wait = backoff.delay_after(@failures, first: 1s, longest: 1m)
      :go_on(:retry(max(reply.wait(), growing_wait)))
    }
  }
}
