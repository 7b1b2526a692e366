// When the real server holds its sittings.
import json
import server/scenarios { day, kill, move_clock, start, wait }
import ./classroom { Class, busy_class, call_sitting, gather, log_in, open_class, with_server }

test "a server that was down for days holds one sitting when it's back" with scenarios {
  with_server(() => {
    Class { path, ann, .. } = busy_class()
    kill()
    wait(3 * day)
    start([])
    wait(1h)
    expect ann.get("{path}/sittings/monday").int_at("bills.size") == 1
    expect ann.get("{path}/paper").text_at("day") == "tuesday"
  })
}

test "the speaker can put a sitting off" with scenarios {
  with_server(() => {
    Class { path, tess, ann, .. } = open_class()
    wednesday = `{"at":"2027-03-03T19:00:00+01:00"}`
    expect ann.put("{path}/next-sitting", wednesday).status() == 403
    expect tess.put("{path}/next-sitting", `{"at":"2027-03-01T08:59:00Z"}`).status() == 400
    expect tess.put("{path}/next-sitting", wednesday).status() == 204
    wait(2 * day)
    expect ann.get("{path}/paper").text_at("day") == "monday"
    wait(10h)
    expect ann.get(path).text_at("next_sitting") == "2027-03-04T18:00:00.000Z"
  })
}

test "a sitting that's due between two milliseconds isn't refused as early" with scenarios {
  with_server(() => {
    Class { path, tess, .. } = open_class()
    expect tess.put("{path}/next-sitting", `{"at":"2027-03-01T10:00:00.000999Z"}`).status() == 204
    wait(1h)
    expect tess.get("{path}/sittings/monday").status() == 200
  })
}

test "a sitting can be up to a year away, and held early all the same" with scenarios {
  with_server(() => {
    Class { path, tess, .. } = open_class()
    expect tess.put("{path}/next-sitting", `{"at":"9999-12-31T23:59:59-23:00"}`).status() == 400
    expect tess.put("{path}/next-sitting", `{"at":"2028-03-01T23:00:00Z"}`).status() == 400
    expect tess.put("{path}/next-sitting", `{"at":"2028-02-29T23:00:00Z"}`).status() == 204
    expect call_sitting(tess, path, "monday").status() == 201
    expect tess.get(path).text_at("next_sitting") == "2028-02-29T23:00:00.000Z"
  })
}

// Sets the clock to 10:00 UTC on 8 January 2027.
fn go_to_january() { move_clock(1h - 52 * day) }

test "a distant date stands when sittings are held early" with scenarios {
  with_server(() => {
    go_to_january()
    Class { path, tess, .. } = gather()
    date = "2027-02-27T09:00:00.000Z"
    if each(true, false) {
      distant = json.object().put("first_sitting", date).finish()
      expect tess.post("{path}/opening", distant).status() == 200
    } else {
      expect tess.post("{path}/opening", `{}`).text_at("next_sitting") == "2027-01-09T00:00:00.000Z"
      expect tess.put("{path}/next-sitting", json.object().put("at", date).finish()).status() == 204
    }

    for today in ["monday", "tuesday"] {
      expect call_sitting(tess, path, today).status() == 201
      expect tess.get(path).text_at("next_sitting") == date
    }

    kill()
    start([])
    expect tess.get(path).text_at("next_sitting") == date
    wait(50 * day - 61m)
    ann = log_in("ann")  // Her first session has expired.
    for (today, tomorrow) in [("wednesday", "thursday"), ("thursday", "friday")] {
      expect ann.get("{path}/paper").text_at("day") == today
      wait(2m)
      expect ann.get("{path}/paper").text_at("day") == tomorrow
      wait(day - 2m)
    }
  })
}

test "a time within 12 hours gives way to the next day's, when its sitting is held early"
    with scenarios {
  with_server(() => {
    go_to_january()
    Class { path, tess, .. } = gather()
    expect tess.post("{path}/opening", `{"first_sitting":"2027-01-08T21:00:00Z"}`).status() == 200
    expect call_sitting(tess, path, "monday").status() == 201
    expect tess.get(path).text_at("next_sitting") == "2027-01-09T21:00:00.000Z"
  })
}
