// When a chamber sits.

const day_ms = 86_400_000

// The first moment after `after` that's at the same time of day, in UTC, as `usual`.
fn same_time_after(usual: Moment, after: Moment) -> Moment {
  after + Duration.from_ms(day_ms - (after - usual).ms().floor_mod(day_ms))
}

pub fn next_midnight(now: Moment) -> Moment { same_time_after(Moment.epoch(), now) }

test "the first sitting is at midnight, unless the speaker chooses" {
  midnight = Moment.epoch() + 240h
  expect next_midnight(midnight - each(1ms, 9h, 24h)) == midnight
}
