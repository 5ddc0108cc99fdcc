// A fake dictionary service, and ways to run the real main against it on a simulated machine.
import json
import server/scenarios {
  CommandResult, FakeResponse, HostProcess, PeerRequest, Peers, peer_address, run_command,
  start_command, wait,
}
import ./helpers { is_match }
import ./main

// What the service does with one request. The default is to answer at once from its entries.
pub data Move {
  status: Int = 200,
  headers: List<(Text, Text)> = [],
  delay: Duration = 0s,
  entries: List<List<u8>>? = none,  // the words that it has for this request alone
}

pub const held_open = Move { delay: 25s }

pub fn asking_to_wait(status: Int, seconds: Int) -> Move {
  Move { status, headers: [("retry-after", "{seconds}")] }
}

pub shared type Dictionary {
  pub entries: List<List<u8>>,
  pub script: List<Move> = [],  // the moves for its next requests, after which it makes the default
  pub asked: List<Text> = [],
  pub times: List<MonotonicTime> = [],
}

pub Dictionary is Peers {
  fn respond(edit self, request: PeerRequest) -> FakeResponse {
    expect request.route == ["GET", "words"]
    wanted = request.query.get("pattern") else panic("a request has no pattern")
    @asked.push(wanted)
    @times.push(Clock.monotonic())
    move = if @script.is_empty() { Move {} } else { @script.remove(0) }
    found = (move.entries else @entries).filter(word => is_match(wanted, word.upper_ascii()))
    FakeResponse {
      status: move.status,
      headers: move.headers,
      body: json.object().put("words", found.map(word => word.utf8_lossy())).finish(),
      delay_ms: move.delay.ms(),
    }
  }
}

// The times between its requests.
pub fn Dictionary.gaps(self) -> List<Duration> {
  List.filled_by(max(@times.size - 1, 0), i => @times[i + 1] - @times[i])
}

pub fn Dictionary.last_gap(self) -> Duration { @times[@times.size - 1] - @times[@times.size - 2] }

// A sketch, and words that give it one fill.
pub const ring = "CA.\n.#.\n.IN"
pub const english = "CAB CAT COW TEN WIN OX"

// The machine starts with one file, `ring`, which has that sketch.
pub fn with_settings(settings: [Str], scene: fn()) {
  scenarios.run(main.main, autostart: false, settings: settings, files: [("ring", ring)], scene)
}

pub fn with_tool(scene: fn()) {
  with_settings(["DICTIONARY_URL={peer_address("dictionary")}"], scene)
}

// The grid that a run printed, without the list of entries.
pub fn picture_in(run: CommandResult) -> Text { run.stdout.cut_text("\n\n").0 }

// ## Runs that share the cache file `saved`

pub fn crossfill(sketch: Str, options: Str = "--budget 10") -> CommandResult {
  run_command("--cache saved {options}", input: sketch)
}

// The first line of the fill, or else the exit code.
pub fn fill_of(sketch: Str, options: Str = "--budget 10") -> Text {
  run = crossfill(sketch, options)
  if run.exit_code == 0 { run.stdout.lines()[0] } else { "exit {run.exit_code}" }
}

// Starts a run, and returns without waiting for it to end.
pub fn start_on(sketch: Str, options: Str = "--budget 10") -> HostProcess {
  start_command("--cache saved {options}", piped_input: sketch.bytes)
}

pub fn kill(run: HostProcess, after: Duration = 0s) {
  wait(after)
  run.signal(:kill)
  _ = run.wait_for_exit(1s)
}
