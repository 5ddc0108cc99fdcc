// When each of a row of requests starts, in milliseconds, if each lasts as long as `takes`.
fn starts_of(count: Size, limit: WindowLimit, takes: Duration) -> List<Int> {
  var pace = Pace.new(limit), starts = List<Int>()
  first = read_clock()
  for _ in 0..count {
    pace.wait_for_turn()
    starts.push((read_clock() - first).ms())
    _ = tasks.sleep(takes)
    pace.count_request(read_clock(), no_pause)
  }

  starts
}

test "a request goes as soon as the limit allows, counting from the end of an earlier one" {
  starts = starts_of(5, WindowLimit { n: 2, per: 10s }, takes: 1s)
  expect starts.map(ms => ms / 1000) == [0, 1, 11, 12, 22]
}

// Above 64 a period, the window counts requests in groups.
test "a high limit is kept too, and nearly all of it is used" {
  starts = starts_of(1000, WindowLimit { n: 200, per: 1m }, takes: 10ms)
  for i in 200..starts.size { expect 60_000 < starts[i] - starts[i - 200] < 62_000 }
}

test "a pause that's too long to count doesn't wrap round to none" {
  var pace = Pace.new(WindowLimit { n: 2, per: 1s })
  pace.count_request(read_clock(), :asked(forever))
  expect pace.paused_until > read_clock() + 8784h
}

test "of earlier runs' requests, only as many as the limit hold up the next" {
  (n, seconds) = each((1, 59), (3, 57), (50, 10), (200, 0))
  start = read_clock()
  ends = List.filled_by(1000, i => start - 1s * (1000 - i))
  Pace.resume(WindowLimit { n, per: 1m }, ends, paused_until: start).wait_for_turn()
  expect (read_clock() - start).seconds() == seconds
}
