// One request to the dictionary service. README.md describes its API.
import error
import json { Json }
import settings
import time
import web
import ./pattern { is_pattern }

pub data Service { site: web.Site, auth: web.Auth? = none }

pub fn from_settings() -> Service {
  url = settings.url("DICTIONARY_URL") else fail error.other("DICTIONARY_URL isn't set")
  if not settings.has("DICTIONARY_TOKEN") { return Service { site: web.site(url) } }
  Service { site: web.site(url), auth: web.bearer_from_env("DICTIONARY_TOKEN", url) }
}

pub type Reply =
  | words(List<List<u8>>)             // in capitals, and each only once
  | busy(wait: Duration?)             // it's over its limit, and may say for how long
  | down(why: Text, wait: Duration?)  // another try may work
  | refused(why: Text)                // another try would only waste the budget

// How long the service asked to be left alone.
pub spec fn Reply.wait(self) -> Duration {
  if self is :busy(some(wait)) | :down(_, some(wait)) { wait } else { 0s }
}

data WordList is Json { words: List<Text> }

pub fn Service.ask(self, wanted: [u8]) -> Reply {
  proved require is_pattern(wanted)
  claim web.Http.send.calls.size <= 1

  // The request is a GET of this pattern, at the service's address.
  claim before web.Http.send(url, _, request) {
    request.method == "GET" and @site.has_address(path_for(wanted), url)
  }

  // Words only come from the list in a 200, and none of that list is left out.
  claim if result is :words(words) {
    any web.Client.send returned :response(response) { is_listing(response, words) }
  }

  // Whatever becomes of its body, a status that won't pass is final, and a refusal that may isn't.
  claim every web.Client.send returned sent {
    if sent.status() is some(status) and status != 200 {
      if status is 408 | 429 | 500..=599 {
        sent is not :response(_) or result is :busy(_) | :down(_, _)
      } else {
        result is :refused(_)
      }
    }
  }

  // A Retry-After is passed on, unless there's to be no other try.
  claim every web.Client.send returned sent {
    if sent is :response(response) and result is :busy(wait) | :down(_, wait) {
      wait == asked_wait(response)
    }
  }

  // Every request has to be counted against the budget, so the client mustn't make any of its own.
  // It has no retries, and keeps no connection, since it resends a GET if a kept one is closed.
  network = web.Network { reuse: :never }
  client = web.Client { site: @site, auth: @auth, timeout: 30s, network }

  // Without `truncate_body`, a refusal whose body broke off would lose its Retry-After.
  match client.send(path_for(wanted), web.Request { truncate_body: true }) {
    :response(response) => read_response(response)
    :truncated(status, _) if status != 200 => read_refusal(status, wait: none)
    failure => if can_pass(failure) {
      :down(failure.describe(), wait: none)
    } else {
      :refused(failure.describe())
    }
  }
}

fn path_for(wanted: [u8]) -> Url {
  proved require is_pattern(wanted)
  claim result.as_str() == "/words?pattern=" + wanted

  "/words?pattern={wanted.utf8_lossy()}"
}

// Whether the response is a 200 that lists these words, in any case, and no others.
spec fn is_listing(response: web.Response, words: [List<u8>]) -> Bool {
  response.status == 200 and any list: WordList {
    json.means(json.unmarked(response.body), list)
      and (every word in words {
        any listed in list.words { word == listed.upper_ascii() }
      })
      and every listed in list.words {
        any word in words { word == listed.upper_ascii() }
      }
  }
}

fn can_pass(failure: web.SendResult) -> Bool {
  match failure {
    :not_sent(reason) => not reason.is_lasting()
    :lost(_) | :timed_out | :truncated(_, _) => true
    :response(_) | :too_large(_, _) | :invalid(_) | :canceled(_) => false
  }
}

// Only a 200 with a list is an answer. A 404 may come from a wrong URL, so it doesn't mean that
// there are no words.
fn read_response(response: web.Response) -> Reply {
  wait = asked_wait(response)
  if response.status != 200 { return read_refusal(response.status, wait) }
  if response.truncated { return :refused("its answer is too large") }
  read_words(response.body, wait)
}

fn read_refusal(status: u16, wait: Duration?) -> Reply {
  why = "it answered with status {status}"
  match status {
    429 => :busy(wait)
    408 | 500..=599 => :down(why, wait)
    else => :refused(why)
  }
}

// A Retry-After that's a date goes by the service's clock, and ours may be ahead of that.
fn asked_wait(response: web.Response) -> Duration? {
  service_time = time.parse_http(response.header("date") else "", response.received_at)
  response.retry_after(service_time else response.received_at, limit: forever)
}

// A body that isn't JSON may just have been cut off.
fn read_words(body: [u8], wait: Duration?) -> Reply {
  list = json.decode<WordList>(body) catch e {
    return :down("its answer isn't a list of words: {e}", wait)
  }

  // A list may have both "polish" and "Polish", which the search would otherwise try twice.
  :words(Set.of(list.words.map(word => word.upper_ascii().into_bytes())).keys())
}
