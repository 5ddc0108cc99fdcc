// One request to the dictionary service. README.md describes its API.
import error
import json { Json }
import settings
import time
import web
import ./pattern { is_pattern }

pub data Service { address: Text, site: web.Site, auth: web.Auth? = none }

pub fn from_settings() -> Service {
  url = settings.url("DICTIONARY_URL") else fail error.other("DICTIONARY_URL isn't set")
  dictionary = Service { address: Str(url), site: web.site(url) }
  if not settings.has("DICTIONARY_TOKEN") { return dictionary }
  Service { ..dictionary, auth: web.bearer_from_env("DICTIONARY_TOKEN", url) }
}

// Any response may say how long to wait before the next request.
pub type Reply =
  | words(List<List<u8>>, wait: Duration?)  // in capitals, and each only once
  | busy(wait: Duration?)                   // it's over its limit
  | down(why: Text, wait: Duration?)        // another try may work
  | refused(why: Text, wait: Duration?)     // another try would only waste the budget

// How long the service asked to be left alone.
pub fn Reply.wait(self) -> Duration {
  match self {
    :words(_, wait) | :busy(wait) | :down(_, wait) | :refused(_, wait) => wait else 0s
  }
}

data WordList is Json { words: List<Text> }

// A list may take any time to arrive, so `on_wait` is told of a wait that comes ahead of one.
pub fn Service.ask<E>(self, wanted: [u8], on_wait: fn(Duration) fails E) -> Reply {
  proved require is_pattern(wanted)
  claim web.Http.send.calls.size <= 1

  // The request is a GET of this pattern, at the service's address.
  claim before web.Http.send(url, _, request) {
    request.method == "GET" and @site.has_address(path_for(wanted), url)
  }

  // Words only come from the list in a 200, and none of that list is left out.
  claim if succeeds and result is :words(words, _) {
    (any web.Client.open returned call { call.response.status == 200 })
      and any read_body returned body { is_listing(body, words) }
  }

  // Whatever becomes of its body, a status that won't pass is final, and a refusal that may isn't.
  claim every web.Client.open failed sent {
    succeeds
      and if sent.status() is some(status) and status != 200 {
        if status is 408 | 429 | 500..=599 {
          sent is not :response(_) or result is :busy(_) | :down(_, _)
        } else {
          result is :refused(_, _)
        }
      }
  }

  claim every web.Client.open returned call {
    if 200 < call.response.status < 300 { succeeds and result is :refused(_, _) }
  }

  // Whatever the status, and whatever becomes of the body, a Retry-After is passed on.
  claim every web.Client.open returned call {
    fails or result.wait() == (asked_wait(call.response) else 0s)
  }

  claim every web.Client.open failed sent {
    if sent is :response(response) { succeeds and result.wait() == (asked_wait(response) else 0s) }
  }

  // Every request has to be counted against the budget, so the client mustn't make any of its own.
  // It has no retries, and keeps no connection, since it resends a GET if a kept one is closed.
  network = web.Network { reuse: :never }
  client = web.Client { site: @site, auth: @auth, timeout: 30s, network }

  // With `open`, the timeout is for each silence. With `send`, it would cut off a long answer that
  // was still coming. Without `truncate_body`, a refusal that broke off would lose its Retry-After.
  var call = client.open(path_for(wanted), web.Request { truncate_body: true }) catch failure {
    wait: Duration? = if failure is :response(response) { asked_wait(response) } else { none }
    return read_failure(failure, wait)
  }

  wait = asked_wait(call.response)
  if call.response.status != 200 { return read_refusal(call.response.status, wait) }
  if wait is some(asked) { on_wait(asked) }
  body = read_body(edit call) catch failure { return read_failure(failure, wait) }
  read_words(body, wait)
}

fn read_body(edit call: web.Call) -> List<u8> {
  claim if succeeds { result == body_so_far() and last next_piece(_) returned none }

  var body = List<u8>()
  while next_piece(edit call) is some(piece) { body.extend(piece) }

  body
}

// A claim can list what the calls of this returned, but not what `Call.next` left in its argument.
fn next_piece(edit call: web.Call) -> List<u8>? {
  var piece = List<u8>()
  if call.next(edit piece) { piece } else { none }
}

spec fn body_so_far() -> List<u8> {
  next_piece.calls.flat_map(each => if each.result is some(some(piece)) { piece } else { [] })
}

fn path_for(wanted: [u8]) -> Url {
  proved require is_pattern(wanted)
  claim result.as_str() == "/words?pattern=" + wanted

  "/words?pattern={wanted.utf8_lossy()}"
}

// Whether the body lists these words, in any case, and no others.
spec fn is_listing(body: [u8], words: [List<u8>]) -> Bool {
  any list: WordList {
    json.means(json.unmarked(body), list)
      and (every word in words {
        any listed in list.words { word == listed.upper_ascii() }
      })
      and every listed in list.words {
        any word in words { word == listed.upper_ascii() }
      }
  }
}

fn can_pass(failure: web.SendResult) -> Bool {
  match failure {
    :not_sent(reason) => not reason.is_lasting()
    :lost(_) | :timed_out | :truncated(_, _) => true
    :response(_) | :too_large(_, _) | :invalid(_) | :canceled(_) => false
  }
}

fn read_failure(failure: web.SendResult, wait: Duration?) -> Reply {
  match failure {
    :response(response) => read_refusal(response.status, wait)
    :truncated(status, _) if status != 200 => read_refusal(status, wait)
    :truncated(_, :stalled) => :down("its answer stopped coming", wait)
    :too_large(_, :body) => :refused("its answer is too large", wait)
    else => if can_pass(failure) {
      :down(failure.describe(), wait)
    } else {
      :refused(failure.describe(), wait)
    }
  }
}

// Only a 200 with a list is an answer. A 404 may come from a wrong URL, so it doesn't mean that
// there are no words.
fn read_refusal(status: u16, wait: Duration?) -> Reply {
  why = "it answered with status {status}"
  match status {
    429 => :busy(wait)
    408 | 500..=599 => :down(why, wait)
    else => :refused(why, wait)
  }
}

// A Retry-After that's a date goes by the service's clock, and ours may be ahead of that.
fn asked_wait(response: web.Response) -> Duration? {
  service_time = time.parse_http(response.header("date") else "", response.received_at)
  response.retry_after(service_time else response.received_at, limit: forever)
}

// A body that isn't JSON may just have been cut off.
fn read_words(body: [u8], wait: Duration?) -> Reply {
  list = json.decode<WordList>(body) catch e {
    return :down("its answer isn't a list of words: {e}", wait)
  }

  // A list may have both "polish" and "Polish", which the search would otherwise try twice.
  :words(Set.of(list.words.map(word => word.upper_ascii().into_bytes())).keys(), wait)
}
