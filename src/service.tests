import client
import fake_net
import test_peers { Server, Step, response_steps, with_peers }
import ./helpers { words }

with fake_net, Http = client.new_pool(quiet: true)

const port_80 = [Server { port: 80 }]

fn ask_for(wanted: Str) -> Reply {
  Service { address: "http://dictionary/v1", site: web.site("http://dictionary/v1") }.ask(
    wanted,
    _ => {},
  )
}

// What `ask` makes of a server that takes these steps when it gets a request.
fn reply_to(steps: [Step]) -> Reply {
  var requests = List<Text>()
  run = with_peers(
    1h,
    port_80,
    [],
    (_, received) => {
      requests.push(test_peers.read_http_message(edit received) else return [])
      copy steps
    },
    () => ask_for("C.T"),
  )
  expect requests.size == 1 and requests[0].starts_with("GET /v1/words?pattern=C.T HTTP/1.1\r\n")
  run.result else panic("the call never ended")
}

fn raw(response: Str) -> List<Step> { [test_peers.send(5, response), Step { action: :close }] }

test "a list of words is an answer, in any case" {
  expect reply_to(response_steps(5, 200, `{"words": ["cat", "Cot"], "cost": 1}`))
    == :words(words("CAT COT"), none)
  expect reply_to(response_steps(5, 200, `{"words": []}`)) == :words([], none)
}

test "a word that's listed twice is one candidate" {
  expect reply_to(response_steps(5, 200, `{"words": ["cat", "cot", "Cat"]}`))
    == :words(words("CAT COT"), none)
}

test "a body with no list isn't taken for an empty one" {
  body = each("", "\{\}", `{"words": null}`, `{"words": ["CAT", "CO`, "<html>")
  expect reply_to(response_steps(5, 200, body)) is :down(_, _)
}

test "a refusal may say how long to wait" {
  expect reply_to(response_steps(5, 429, "")) == :busy(none)
  expect reply_to(raw("HTTP/1.1 429 No\r\nretry-after: 172800\r\n\r\n")) == :busy(48h)
  expect reply_to(raw("HTTP/1.1 503 No\r\nretry-after: 7\r\n\r\n"))
    == :down("it answered with status 503", 7s)
}

test "a 408 and every 5xx are worth another try" {
  status = each(408, 500, 502, 504, 599)
  expect reply_to(response_steps(5, status, "")) == :down("it answered with status {status}", none)
}

test "an answer is waited for for 30 s" {
  expect reply_to(response_steps(29_000, 200, `{"words": []}`)) == :words([], none)
  expect reply_to(response_steps(31_000, 200, `{"words": []}`)) is :down(_, _)
}

test "a connection that can't ever work is final" {
  with Http = web.FakeHttp { replies: [:not_sent(:denied)] } {
    expect ask_for("C.T") is :refused(_, _)
  }
}

test "other statuses are final, and a redirect isn't followed" {
  status = each(204, 302, 400, 401, 402, 404)
  expect reply_to(raw("HTTP/1.1 {status} No\r\nlocation: /v1/other\r\n\r\n"))
    == :refused("it answered with status {status}", none)
}

test "silence, a reset and a body that breaks off are worth another try" {
  expect reply_to([]) is :down(_, _)
  expect reply_to([Step { action: :reset }]) is :down(_, _)
  expect reply_to(raw("HTTP/1.1 200 OK\r\ncontent-length: 99\r\n\r\n\{\"words\":[]\}"))
    is :down(_, _)
}

test "a request isn't sent again when a server that keeps connections open hangs up" {
  var requests = 0
  kept_open = "HTTP/1.1 200 OK\r\ncontent-length: 12\r\n\r\n\{\"words\":[]\}"
  run = with_peers(
    1h,
    port_80,
    [],
    (_, received) => {
      if test_peers.read_http_message(edit received) is none { return [] }
      requests += 1
      if requests == 2 { [Step { action: :close }] } else { [test_peers.send(5, kept_open)] }
    },
    () => (ask_for("A."), ask_for("B.")),
  )
  expect run.result is some((:words(_, _), :down(_, _))) and requests == 2
}

test "a refusal counts even if its body breaks off" {
  rest = "No\r\nretry-after: 90\r\ncontent-length: 99\r\n\r\nSlow"
  expect reply_to(raw("HTTP/1.1 429 {rest}")) == :busy(90s)
  expect reply_to(raw("HTTP/1.1 503 {rest}")) == :down("it answered with status 503", 90s)
  expect reply_to(raw("HTTP/1.1 403 {rest}")) == :refused("it answered with status 403", 90s)
}

test "an answer that can't be read may still say how long to wait" {
  expect reply_to(raw("HTTP/1.1 200 OK\r\nretry-after: 90\r\n\r\n<html>")) is :down(_, wait)
    and wait == 90s
}

test "a wait that's given as a date is counted from the response" {
  retry_at = time.format_http(Clock.now() + 90s)
  expect reply_to(raw("HTTP/1.1 429 No\r\nretry-after: {retry_at}\r\n\r\n")) is :busy(some(wait))
    and 89s <= wait <= 90s
}

test "it's counted by the service's own clock, which may be far from ours" {
  service_now = Clock.now() + each(-1h, 1h)
  (date, retry_at) = (time.format_http(service_now), time.format_http(service_now + 90s))
  expect reply_to(raw("HTTP/1.1 429 No\r\ndate: {date}\r\nretry-after: {retry_at}\r\n\r\n"))
    == :busy(90s)
}

test "a status that's final is final even if its body breaks off" {
  status = each(202, 302)
  expect reply_to(raw("HTTP/1.1 {status} No\r\ncontent-length: 99\r\n\r\nMoved"))
    == :refused("it answered with status {status}", none)
}

test "a refusal that will pass isn't made final by the size of its body" {
  with Http = web.FakeHttp {
    replies: [:response(web.Response { status: 429, body: copy "Slow".bytes, truncated: true })],
  } {
    expect ask_for("C.T") == :busy(none)
  }
}

test "an answer that keeps coming may take more than 30 s" {
  steps = [
    test_peers.send(5, "HTTP/1.1 200 OK\r\ncontent-length: 23\r\n\r\n"),
    test_peers.send(20_000, `{"words":["cat",`),
    test_peers.send(20_000, `"cot"]}`),
  ]
  expect reply_to(steps) == :words(words("CAT COT"), none)
}

// The next bytes of a body, and the silence before them, which is half a second more than this.
type Piece { bytes: PieceBytes, seconds: PieceSeconds }
type PieceBytes = Int where 1 <= it <= 8
type PieceSeconds = Int where 0 <= it <= 32

test "however an answer is spread out, it's read whole unless there's 30 s of silence" (
  pieces: List<Piece>,
) {
  body = `{"words": ["cat", "cot", "cut"]}`
  head = "HTTP/1.1 200 OK\r\ncontent-length: {body.size}\r\n\r\n"
  var steps: List<Step> = [test_peers.send(5, head)], sent = 0, goes_silent = false
  for piece in pieces {
    if sent + piece.bytes >= body.size { break }
    steps.push(test_peers.send(piece.seconds * 1000 + 500, body[sent..sent + piece.bytes]))
    sent += piece.bytes
    if piece.seconds >= 30 { goes_silent = true }
  }

  steps.push(test_peers.send(5, body[sent..]))
  reply = reply_to(steps)
  if goes_silent {
    expect reply == :down("its answer stopped coming", none)
  } else {
    expect reply == :words(words("CAT COT CUT"), none)
  }
}

test "an answer that would be over 16 MB is final" {
  expect reply_to(raw("HTTP/1.1 200 OK\r\ncontent-length: {(16 << 20) + 1}\r\n\r\n"))
    == :refused("its answer is too large", none)
}

test "a refusal that's final may still say how long to wait" {
  status = each(202, 302, 402)
  expect reply_to(raw("HTTP/1.1 {status} No\r\nretry-after: 90\r\n\r\n"))
    == :refused("it answered with status {status}", 90s)
}

test "so may an answer that would be over 16 MB" {
  head = "HTTP/1.1 200 OK\r\nretry-after: 90\r\ncontent-length: {(16 << 20) + 1}\r\n\r\n"
  expect reply_to(raw(head)) == :refused("its answer is too large", 90s)
}
