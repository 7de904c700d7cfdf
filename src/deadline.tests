fn at(date: Duration, boot: Str, uptime: Duration) -> Instant {
  Instant { date: Moment.epoch() + date, boot, uptime }
}

fn five_minutes() -> Deadline { Deadline { start: at(100h, "first", 1h), length: 5m } }

test "the deadline itself is too late" {
  expect five_minutes().time_left(at(100h, "first", 1h + 5m - 1ms)) == 1ms
  expect five_minutes().has_passed(at(100h, "first", 1h + 5m))
}

test "setting the date changes nothing" {
  expect five_minutes().time_left(at(each(0h, 900h), "first", 1h + 1m)) == 4m
}

test "after a restart the date decides, unless it's earlier than the start" {
  expect five_minutes().time_left(at(100h + 3m, "second", 10s)) == 2m
  expect five_minutes().has_passed(at(each(100h + 5m, 0h), "second", 10s))
}
