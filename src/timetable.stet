// When a chamber sits.
import error

const day_ms = 86_400_000

// The first moment after `after` that's at the same time of day, in UTC, as `usual`.
fn same_time_after(usual: Moment, after: Moment) -> Moment {
  after + Duration.from_ms(day_ms - (after - usual).ms().floor_mod(day_ms))
}

pub fn next_midnight(now: Moment) -> Moment { same_time_after(Moment.epoch(), now) }

// The sitting after one that was held at `now`. A time that's still over half a day away stands.
// Otherwise it keeps to that time of day, and leaves the leaders half a day, so a server that was
// down doesn't rush through the nights that it missed.
pub fn following(scheduled: Moment, now: Moment) -> Moment {
  claim result >= scheduled
  claim if scheduled - now > 12h { result == scheduled }

  // The second condition only leaves out the last hours that a Moment can hold, in the year 20237.
  claim if scheduled - now <= 12h and (now + 36h) - now == 36h { now + 12h < result <= now + 36h }

  if scheduled > now + 12h { scheduled } else { same_time_after(scheduled, now + 12h) }
}

pub fn require_in_reach(sitting: Moment, now: Moment) {
  if sitting <= now {
    fail error.bad_request("That time has passed.", code: "in_the_past")
  }

  if sitting > now + 24h * 366 {
    fail error.bad_request("That's over a year away.", code: "too_far_off")
  }
}

test "the first sitting is at midnight, unless the speaker chooses" {
  midnight = Moment.epoch() + 240h
  expect next_midnight(midnight - each(1ms, 9h, 24h)) == midnight
}

test "sittings are a day apart, unless one is very early or late" {
  scheduled = Moment.epoch() + 21h
  expect following(scheduled, scheduled + each(0s, 1s, 11h)) == scheduled + 24h
  expect following(scheduled, scheduled - each(11h, 12h)) == scheduled + 24h
  expect following(scheduled, scheduled - each(12h + 1ms, 13h)) == scheduled
  expect following(scheduled, scheduled + 73h) == scheduled + 96h
  expect following(scheduled + 24_000h, scheduled) == scheduled + 24_000h
}
