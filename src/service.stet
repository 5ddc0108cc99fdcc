// One request to the dictionary service. README.md describes its API.
import error
import json { Json }
import settings
import web

pub data Service { site: web.Site, auth: web.Auth? = none }

pub fn from_settings() -> Service {
  url = settings.url("DICTIONARY_URL") else fail error.other("DICTIONARY_URL isn't set")
  if not settings.has("DICTIONARY_TOKEN") { return Service { site: web.site(url) } }
  Service { site: web.site(url), auth: web.bearer_from_env("DICTIONARY_TOKEN", url) }
}

pub type Reply =
  | words(List<List<u8>>)             // in capitals, and each only once
  | busy(wait: Duration?)             // it's over its limit, and may say for how long
  | down(why: Text, wait: Duration?)  // another try may work
  | refused(why: Text)                // another try would only waste the budget

data WordList is Json { words: List<Text> }

pub fn Service.ask(self, wanted: [u8]) -> Reply {
  claim web.Http.send.calls.size <= 1

  // Every request has to be counted against the budget, so the client mustn't make any of its own.
  // It has no retries, and keeps no connection, since it resends a GET if a kept one is closed.
  network = web.Network { reuse: :never }
  client = web.Client { site: @site, auth: @auth, timeout: 30s, network }

  // Without `truncate_body`, a refusal whose body broke off would lose its Retry-After.
  match client.send("/words?pattern={wanted.utf8_lossy()}", web.Request { truncate_body: true }) {
    :response(response) => read_response(response)
    failure => if can_pass(failure) {
      :down(failure.describe(), wait: none)
    } else {
      :refused(failure.describe())
    }
  }
}

fn can_pass(failure: web.SendResult) -> Bool {
  match failure {
    :not_sent(reason) => not reason.is_lasting()
    :lost(_) | :timed_out | :truncated(_, _) => true
    :response(_) | :too_large(_, _) | :invalid(_) | :canceled(_) => false
  }
}

// Only a 200 with a list is an answer. A 404 may come from a wrong URL, so it doesn't mean that
// there are no words.
fn read_response(response: web.Response) -> Reply {
  // A refusal that broke off is `truncated` too, but comes with no body.
  if response.truncated and not response.body.is_empty() {
    return :refused("its answer is too large")
  }

  wait = response.retry_after(Clock.now(), limit: forever)
  why = "it answered with status {response.status}"
  match response.status {
    200 => read_words(response.body, wait)
    429 => :busy(wait)
    408 | 500..=599 => :down(why, wait)
    else => :refused(why)
  }
}

// A body that isn't JSON may just have been cut off.
fn read_words(body: [u8], wait: Duration?) -> Reply {
  list = json.decode<WordList>(body) catch e {
    return :down("its answer isn't a list of words: {e}", wait)
  }

  // A list may have both "polish" and "Polish", which the search would otherwise try twice.
  :words(Set.of(list.words.map(word => word.upper_ascii().into_bytes())).keys())
}
