// These tests script a dictionary server, and look at the requests that reach it.
import client
import fake_net
import test_peers { Server, Step, response_steps, with_peers }
import ./helpers { words }

with fake_net, Http = client.new_pool(quiet: true)

// What the server does with one request.
type Move =
  | answer
  | answer_for_90s
  | busy
  | busy_for_90s
  | broken
  | hang_up
  | silence
  | garbled
  | cut_off_for_90s
  | forbidden

const listing = `{"words": ["cat", "cot", "dog", "bird"]}`

// A response that asks for 90 s of quiet. `length` is what it says that its body has.
fn asking_for_90s(status: Int, body: Str, length: Size) -> List<Step> {
  head = "HTTP/1.1 {status} Wait\r\nretry-after: 90\r\ncontent-length: {length}\r\n\r\n"
  [test_peers.send(5, head + body), Step { action: :close }]
}

fn steps_for(move: Move) -> List<Step> {
  match move {
    :answer => response_steps(5, 200, listing)
    :answer_for_90s => asking_for_90s(200, listing, listing.size)
    :busy => response_steps(5, 429, "")
    :busy_for_90s => asking_for_90s(429, "", 0)
    :broken => response_steps(5, 500, "")
    :hang_up => [Step { action: :close }]
    :silence => []
    :garbled => response_steps(5, 200, `{"words": ["cat"`)
    :cut_off_for_90s => asking_for_90s(200, listing[..10], listing.size)
    :forbidden => response_steps(5, 403, "")
  }
}

type Heard { at_ms: Int, wanted: Text, move: Move }

const two_a_second = rate_limit.WindowLimit { n: 2, per: 1s }

// Runs `gather` against a server that makes these moves, and answers every request after them.
fn gather_from(
  moves: [Move],
  patterns: Str,
  budget: Size = 100,
  server: Server = Server { port: 80 },
) -> (Gathered, List<Heard>) {
  var heard = List<Heard>()
  dictionary = Service { address: "http://dictionary", site: web.site("http://dictionary") }
  limits = Limits { budget, rate: two_a_second }
  run = with_peers(
    24h,
    [server],
    [],
    (event, received) => {
      request = test_peers.read_http_message(edit received) else return []
      wanted = request.trim_prefix("GET /words?pattern=").cut(' ').0
      move = moves.get(heard.size) else :answer
      heard.push(Heard { at_ms: event.at_ms, wanted, move })
      steps_for(move)
    },
    () => {
      var file: CacheFile? = none
      gather(dictionary, words(patterns), limits, Earlier {}, edit file)
    },
  )
  (run.result else panic("the lookups never ended"), heard)
}

test "one answer serves every slot whose pattern it takes in" {
  (gathered, heard) = gather_from([], "CAT C.. C.T C.. D.G ....")
  expect heard.map(request => request.wanted) == ["C..", "D.G", "...."]
  expect gathered.stop == :all_answered and gathered.requests == 3
  expect gathered.cache.words_for("C..") == words("CAT COT")
}

test "the budget can be used to its last request, and no further" {
  budget = each(0..=4)
  (gathered, heard) = gather_from([], ".. ... ....", budget)
  expect heard.size == min(budget, 3) and gathered.cache.answered.size == heard.size
  expect gathered.stop == if budget < 3 { :budget_spent } else { :all_answered }
}

test "a busy service is tried until the budget is spent, less and less often" {
  (gathered, heard) = gather_from(List.filled(20, Move.busy), "...", budget: 9)
  expect gathered.stop == :budget_spent
  expect heard.map(request => request.at_ms / 1000) == [0, 1, 3, 7, 15, 31, 63, 123, 183]
}

test "a service that stays down is given up on, and one that comes back isn't" {
  (failed, heard) = gather_from([:answer, :hang_up, :silence, :garbled, :broken], ".. ...")
  expect failed.stop == :service_failed("it answered with status 500") and heard.size == 5
  expect failed.cache.knows("..")

  outage: List<Move> = [:broken, :broken, :broken, :answer]
  expect gather_from(outage + outage, ".. ...").0.stop == :all_answered
}

test "being busy neither counts as an outage nor makes up for one" {
  moves: List<Move> = [:broken, :broken, :busy, :busy, :broken, :busy, :broken]
  (gathered, heard) = gather_from(moves, "...")
  expect gathered.stop is :service_failed(_) and heard.size == 7
}

test "a server that isn't listening yet is tried again" {
  (gathered, heard) = gather_from([], "...", server: Server { port: 80, opens_at_ms: 2000 })
  expect gathered.stop == :all_answered and gathered.requests == 3 and heard.size == 1
}

test "a refusal that won't pass ends the lookups at once" {
  (gathered, heard) = gather_from([:forbidden], ".. ...")
  expect gathered.stop == :service_failed("it answered with status 403") and heard.size == 1
}

test "a wait that comes with a 200 is kept, whether or not its list arrives" {
  (gathered, heard) = gather_from([each(Move.answer_for_90s, Move.cut_off_for_90s)], ".. ...")
  expect gathered.stop == :all_answered and heard[1].at_ms / 1000 == 90
}

type Budget = Int where 0 <= it <= 14
type ConnectMs = Int where 0 <= it <= 5000

test "whatever the server does, the budget and its limits hold, and nothing is bought twice" (
  moves: List<Move>,
  budget: Budget,
  connect_ms: List<ConnectMs>,
) {
  server = Server { port: 80, dials: connect_ms.map(ms => :delay(ms)) }
  (gathered, heard) = gather_from(moves, "C.. C.T D.G .O. .. .... B... .....", budget, server)
  expect heard.size == gathered.requests <= budget
  for i, request in heard {
    if i >= 2 { expect request.at_ms - heard[i - 2].at_ms >= 1000 }
    for later in heard[i + 1..] {
      if request.move is :answer | :answer_for_90s { expect later.wanted != request.wanted }
      if request.move is :answer_for_90s | :busy_for_90s | :cut_off_for_90s {
        expect later.at_ms - request.at_ms >= 90_000
      }
    }
  }
}

test "a request that was slow to connect doesn't bunch up with the next ones" {
  server = Server { port: 80, dials: [:delay(3000), :delay(0)] }
  (_, heard) = gather_from([], ".. ... ....", server: server)
  expect heard[2].at_ms - heard[0].at_ms >= 1000
}
