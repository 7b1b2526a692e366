// These tests run the real server on a simulated network, disk and clock.
import json
import tasks
import server/access_test { Customer }
import server/request_search
import server/scenarios { anonymous, day, kill, move_clock, start, wait }
import server/two_worlds
import ./classroom {
  Class, accept, busy_class, call_sitting, found_party, fresh_air, gather, invite, log_in, offer,
  open_class, opening, remove_party, strike_buses, swap_buses, take_up, turn_down, two_party_class,
  whip, with_server,
}

// A sitting is meant to reveal the day's secrets.
const publishing: [Str] = ["POST /chambers/:id/sittings"]

test "nobody else can tell what a party's whip is, or that it has a deal or an invitation"
    with scenarios {
  set_time_limit(10m)
  two_worlds.run(with_server, except: publishing, worlds => {
    Class { path, tess, ann, bo, cy, .. } = busy_class()
    _ = worlds.secretly(owner: bo, outsiders: [ann, tess, anonymous()], () => {
      _ = accept(cy, path, offer(bo, path, "Coral", 3, 4))
      _ = take_up(cy, path, invite(bo, path, "Coral"))
      whip(bo, path, 2, "no")
    })

    expect invite(ann, path, "Coral").status() == 201
    for outsider in [ann, tess, anonymous()] { _ = remove_party(outsider, path, "Blue") }
    worlds.also_get(["{path}/questions/2/forecast"])
  })
}

test "a deal's partner can't tell whether the whip will keep it" with scenarios {
  set_time_limit(10m)
  two_worlds.run(with_server, worlds => {
    Class { path, bo, cy, .. } = busy_class()
    struck = offer(bo, path, "Coral", 2, 3)
    expect accept(cy, path, struck).status() == 200
    _ = worlds.secretly(owner: bo, outsiders: [cy], () => whip(bo, path, 2, "no"))

    // The test couldn't make these up, since their inputs have to agree.
    expect accept(cy, path, struck).status() == 200
    expect accept(bo, path, offer(cy, path, "Blue", 4, 2)).status() == 200
    expect whip(cy, path, 2, "aye").status() == 200
    expect remove_party(cy, path, "Blue").status() == 403
    worlds.also_get(["{path}/questions/2/forecast"])
  })
}

test "offers and invitations that are never accepted stay secret, even after the sitting"
    with scenarios {
  set_time_limit(10m)
  two_worlds.run(with_server, worlds => {
    Class { path, tess, ann, bo, cy, .. } = busy_class()
    hidden = worlds.secretly(owner: bo, outsiders: [ann, tess], () => {
      expect invite(bo, path, "Coral").status() == 201

      // With the last, that's his limit.
      for i in 0..9 { _ = offer(bo, path, "Coral", 1 + i / 3, 1 + i % 3) }
      offer(bo, path, "Coral", 2, 4)
    })

    _ = bo.get("{path}/deals")
    expect accept(ann, path, hidden).status() == 404
    expect ann.delete("{path}/deals/{hidden.text_at("id")}").status() == 404
    expect accept(cy, path, offer(ann, path, "Coral", 1, 2)).status() == 200
    expect tess.delete("{path}/questions/4").status() == 204
    expect call_sitting(tess, path, "monday").int_at("promises.size") == 2
    for outsider in [ann, tess] { _ = remove_party(outsider, path, "Blue") }
    worlds.also_get(["{path}/sittings/monday", "{path}/votes/2", "{path}/votes/3"])
  })
}

test "at night the service holds the votes, and publishes them" with scenarios {
  with_server(() => {
    Class { path, tess, ann, bo, cy, .. } = busy_class()
    for leader in [ann, bo, cy] {
      for question in [2, 3] { expect whip(leader, path, question, "aye").status() == 200 }
      expect whip(leader, path, 1, "no").status() == 200
    }

    seats = ann.get("{path}/members").int_at("size")
    wait(11h)
    expect ann.get("{path}/sittings/monday").status() == 404
    wait(2h)

    monday = cy.get("{path}/sittings/monday")
    expect monday.text_at("bills.0.amendments.0.result") == "carried"
    expect monday.text_at("bills.0.amendments.1.result") == "fell"
    expect monday.int_at("bills.0.amendments.1.fell_after") == 3
    expect monday.text_at("bills.0.result") == "carried"
      and monday.json_at("laws") == `["wind_farms"]`
    expect monday.json_at("confidence.survived") == "false"
    for question in [1, 2, 3] {
      expect tess.get("{path}/votes/{question}").int_at("ballots.size") == seats
    }

    expect tess.get("{path}/votes/4").status() == 404

    tuesday = ann.get("{path}/paper")
    expect tuesday.text_at("day") == "tuesday" and tuesday.int_at("bills.size") == 0
    expect tuesday.text_at("confidence.mover") == monday.text_at("confidence.successor")
    expect whip(ann, path, 1, "aye").status() == 404
    expect ann.get(path).text_at("next_sitting") == "2027-03-02T21:00:00.000Z"
  })
}

test "the chamber is dissolved after Friday, and its record stays" with scenarios {
  with_server(() => {
    Class { path, ann, .. } = open_class()
    wait(4 * day)
    expect ann.get("{path}/paper").text_at("day") == "friday"
    wait(day)
    expect ann.get(path).text_at("stage") == "dissolved"
    expect ann.post("{path}/bills", fresh_air).text_at("error") == "not_in_session"
    expect ann.get("{path}/sittings/friday").int_at("confidence.number") == 5
  })
}

test "a server that was down for days holds one sitting when it's back" with scenarios {
  with_server(() => {
    Class { path, ann, .. } = busy_class()
    kill()
    wait(3 * day)
    start([])
    wait(1h)
    expect ann.get("{path}/sittings/monday").int_at("bills.size") == 1
    expect ann.get("{path}/paper").text_at("day") == "tuesday"
  })
}

test "whatever fails, the night is held once, with every order that was acknowledged"
    with scenarios {
  set_time_limit(5m)
  with_server(() => {
    Class { path, ann, bo, .. } = busy_class()
    wait(12h - 1m)
    told = simulate(() => {
      reply = whip(bo, path, 1, "abstain")
      wait(2m)
      reply
    })

    wait(10m)
    expect ann.get("{path}/paper").text_at("day") == "tuesday"
    expect ann.get("{path}/sittings/monday").int_at("bills.0.amendments.size") == 2
    if told.end is :status(200) {
      expect ann.get("{path}/votes/1").contains(`"whip":"abstain"`)
    }
  })
}

test "the speaker can hold a sitting early, and two clicks hold just one" with scenarios {
  with_server(() => {
    Class { path, tess, ann, .. } = busy_class()
    expect call_sitting(ann, path, "monday").text_at("error") == "speaker_only"
    expect call_sitting(tess, path, "tuesday").text_at("error") == "wrong_day"
    statuses =
      simulate(only: [], () => tasks.map_index(2, _ => call_sitting(tess, path, "monday").status()))
    expect statuses.sorted() == [201, 409]
    wait(13h)  // The time that was set for Monday passes.
    expect ann.get("{path}/paper").text_at("day") == "tuesday"
  })
}

test "the speaker can put a sitting off" with scenarios {
  with_server(() => {
    Class { path, tess, ann, .. } = open_class()
    wednesday = `{"at":"2027-03-03T19:00:00+01:00"}`
    expect ann.put("{path}/next-sitting", wednesday).status() == 403
    expect tess.put("{path}/next-sitting", `{"at":"2027-03-01T08:59:00Z"}`).status() == 400
    expect tess.put("{path}/next-sitting", wednesday).status() == 204
    wait(2 * day)
    expect ann.get("{path}/paper").text_at("day") == "monday"
    wait(10h)
    expect ann.get(path).text_at("next_sitting") == "2027-03-04T18:00:00.000Z"
  })
}

test "a sitting that's due between two milliseconds isn't refused as early" with scenarios {
  with_server(() => {
    Class { path, tess, .. } = open_class()
    expect tess.put("{path}/next-sitting", `{"at":"2027-03-01T10:00:00.000999Z"}`).status() == 204
    wait(1h)
    expect tess.get("{path}/sittings/monday").status() == 200
  })
}

test "a sitting can be up to a year away, and held early all the same" with scenarios {
  with_server(() => {
    Class { path, tess, .. } = open_class()
    expect tess.put("{path}/next-sitting", `{"at":"9999-12-31T23:59:59-23:00"}`).status() == 400
    expect tess.put("{path}/next-sitting", `{"at":"2028-03-01T23:00:00Z"}`).status() == 400
    expect tess.put("{path}/next-sitting", `{"at":"2028-02-29T23:00:00Z"}`).status() == 204
    expect call_sitting(tess, path, "monday").status() == 201
    expect tess.get(path).text_at("next_sitting") == "2028-02-29T23:00:00.000Z"
  })
}

// Sets the clock to 10:00 UTC on 8 January 2027.
fn go_to_january() { move_clock(1h - 52 * day) }

test "a distant date stands when sittings are held early" with scenarios {
  with_server(() => {
    go_to_january()
    Class { path, tess, .. } = gather()
    date = "2027-02-27T09:00:00.000Z"
    if each(true, false) {
      distant = json.object().put("first_sitting", date).finish()
      expect tess.post("{path}/opening", distant).status() == 200
    } else {
      expect tess.post("{path}/opening", `{}`).text_at("next_sitting") == "2027-01-09T00:00:00.000Z"
      expect tess.put("{path}/next-sitting", json.object().put("at", date).finish()).status() == 204
    }

    for today in ["monday", "tuesday"] {
      expect call_sitting(tess, path, today).status() == 201
      expect tess.get(path).text_at("next_sitting") == date
    }

    kill()
    start([])
    expect tess.get(path).text_at("next_sitting") == date
    wait(50 * day - 61m)
    ann = log_in("ann")  // Her first session has expired.
    for (today, tomorrow) in [("wednesday", "thursday"), ("thursday", "friday")] {
      expect ann.get("{path}/paper").text_at("day") == today
      wait(2m)
      expect ann.get("{path}/paper").text_at("day") == tomorrow
      wait(day - 2m)
    }
  })
}

test "a time within 12 hours gives way to the next day's, when its sitting is held early"
    with scenarios {
  with_server(() => {
    go_to_january()
    Class { path, tess, .. } = gather()
    expect tess.post("{path}/opening", `{"first_sitting":"2027-01-08T21:00:00Z"}`).status() == 200
    expect call_sitting(tess, path, "monday").status() == 201
    expect tess.get(path).text_at("next_sitting") == "2027-01-09T21:00:00.000Z"
  })
}

test "an order that races the sitting either counts or is refused" with scenarios {
  with_server(() => {
    Class { path, tess, ann, bo, .. } = busy_class()
    offered = offer(ann, path, "Blue", 3, 2)
    statuses = simulate(only: [], () => tasks.map_index(3, i => {
      reply = match i {
        0 => whip(ann, path, 1, "abstain")
        1 => accept(bo, path, offered)
        else => call_sitting(tess, path, "monday")
      }

      reply.status()
    }))

    is_whipped = ann.get("{path}/votes/1").text_at("ballots.0.whip") == "abstain"
    is_struck = ann.get("{path}/sittings/monday").int_at("promises.size") == 2
    expect statuses == [if is_whipped { 200 } else { 404 }, if is_struck { 200 } else { 404 }, 201]
    expect ann.get("{path}/deals").int_at("size") == 0
  })
}

test "a night's summary says who moved what" with scenarios {
  with_server(() => {
    Class { path, tess, bo, .. } = two_party_class()
    monday = call_sitting(tess, path, "monday")
    expect monday.int_at("bills.size") == 1 and monday.int_at("bills.0.number") == 2
    expect monday.text_at("bills.0.title") == "Fresh Air"
    expect monday.text_at("bills.0.mover") == "Amber"
    expect monday.json_at("bills.0.as_tabled") == `["free_buses","wind_farms"]`
    expect monday.json_at("bills.0.as_amended") == `["wind_farms"]`
    expect monday.json_at("bills.0.amendments")
      == `[{"number":3,"mover":"Blue","change":{"strike":"free_buses"},"result":"carried",`
        + `"tally":{"ayes":10,"noes":3,"abstentions":7,"rebels":1}}]`
    expect bo.get("{path}/sittings/monday").body == monday.body
  })
}

test "Monday's record reads the same after Friday" with scenarios {
  with_server(() => {
    Class { path, tess, ann, bo, .. } = busy_class()
    expect accept(bo, path, offer(ann, path, "Blue", 3, 2)).status() == 200
    expect whip(bo, path, 2, "no").status() == 200
    expect call_sitting(tess, path, "monday").text_at("promises.1.verdict") == "broken"

    pages = ["sittings/monday", "votes/1", "votes/2", "votes/3"]
    published = pages.map(page => ann.get("{path}/{page}"))
    expect published.all(reply => reply.status() == 200)
    wait(5 * day)
    expect ann.get(path).text_at("stage") == "dissolved"
    expect pages.map(page => ann.get("{path}/{page}").body) == published.map(reply => reply.body)
  })
}

test "a published vote names each member once, and shows why each rebel rebelled" with scenarios {
  with_server(() => {
    Class { path, tess, ann, bo, cy, .. } = open_class()
    for leader in [ann, bo, cy] { expect whip(leader, path, 1, "aye").status() == 200 }
    members = tess.get("{path}/members")
    tally = call_sitting(tess, path, "monday").json_at("confidence.tally")
    vote = cy.get("{path}/votes/1")
    seats = members.int_at("size")
    var rebels = 0
    for seat in 0..seats {
      ballot = "ballots.{seat}"
      (pressure, loyalty) = (vote.int_at("{ballot}.pressure"), vote.int_at("{ballot}.loyalty"))
      expect vote.text_at("{ballot}.member") == members.text_at("{seat}.name")
      expect loyalty == members.int_at("{seat}.loyalty")
      expect pressure == 2 * members.int_at("{seat}.mood")  // Every petition has been ignored.

      is_outweighed = -pressure > loyalty
      expect vote.text_at("{ballot}.vote") == if is_outweighed { "no" } else { "aye" }
      expect vote.json_at("{ballot}.rebelled") == "{is_outweighed}"
      rebels += Int(is_outweighed)
    }

    expect 0 < rebels < seats and vote.int_at("ballots.size") == seats
    expected = json.object().put("ayes", seats - rebels).put("noes", rebels).put("abstentions", 0)
    expect tally == expected.put("rebels", rebels).finish() and vote.json_at("tally") == tally
  })
}

// The access test below can't reach every day, or every kind of amendment.
test "all week, outsiders are refused the very requests that work for the class" with scenarios {
  with_server(() => {
    Class { path, code, tess, ann, bo, dee, .. } = gather()
    other = open_class("other")
    expect found_party(dee, code, "Dusk").status() == 201
    expect remove_party(tess, path, "Dusk").status() == 200
    expect tess.post("{path}/opening", opening).status() == 200

    outsiders = [dee, other.tess, other.ann]
    for today in ["monday", "tuesday", "wednesday", "thursday", "friday"] {
      bill = ann.post("{path}/bills", fresh_air).int_at("number")
      for change in [strike_buses, swap_buses, `{"bill":2,"change":{"add":"green_belt"}}`] {
        body = change.replace(":2", ":{bill}")
        for outsider in outsiders {
          expect outsider.post("{path}/amendments", body).status() == 404
        }

        expect bo.post("{path}/amendments", body).status() == 201
      }

      for outsider in outsiders { expect call_sitting(outsider, path, today).status() == 404 }
      expect call_sitting(tess, path, today).status() == 201
      for outsider in outsiders {
        expect outsider.get("{path}/sittings/{today}").status() == 404
      }

      expect ann.get("{path}/sittings/{today}").int_at("bills.0.amendments.size") == 3
    }
  })
}

fn set_up_class(name: Str) -> Customer {
  Class { path, code, tess, ann, bo, cy, dee, .. } = gather(name)
  expect found_party(dee, code, "{name}Dusk").status() == 201
  expect remove_party(tess, path, "{name}Dusk").status() == 200
  expect tess.post("{path}/opening", `{}`).status() == 200
  expect tess.put("{path}/next-sitting", `{"at":"2027-03-02T21:00:00Z"}`).status() == 204
  expect call_sitting(tess, path, "monday").status() == 201
  expect tess.get("{path}/votes/1").status() == 200

  // On Tuesday, question 2 is confidence.
  expect ann.post("{path}/bills", fresh_air).int_at("number") == 3
  for change in [strike_buses, swap_buses] {
    expect bo.post("{path}/amendments", change.replace(":2", ":3")).status() == 201
  }

  expect tess.delete("{path}/questions/5").status() == 204
  expect whip(bo, path, 3, "no").status() == 200
  expect accept(bo, path, offer(ann, path, "{name}Blue", 4, 3)).status() == 200
  expect offer(bo, path, "{name}Amber", 2, 4).status() == 201

  // Nobody may invite the governing party.
  is_blue_in_office = tess.get("{path}/standings").text_at("government") == "{name}Blue"
  (host, guest, party) = if is_blue_in_office { (bo, ann, "Amber") } else { (ann, bo, "Blue") }
  expect take_up(guest, path, invite(host, path, "{name}{party}")).status() == 200
  expect turn_down(guest, path, invite(cy, path, "{name}{party}")).status() == 204
  expect invite(cy, path, "{name}{party}").status() == 201
  spare = log_in("{name}tess")
  Customer {
    people: [tess, ann, bo, cy],
    leavers: [(spare, spare.new_request("POST", "/logout", ""))],
  }
}

test "each route keeps classes apart" with scenarios {
  set_time_limit(5m)
  access_test.run(with_server, set_up_class, [:shared_input("POST /parties", "code")])
}

test "no sequence of requests breaks a rule" (seed: request_search.Seed) with scenarios {
  set_time_limit(5m)
  request_search.run(with_server, seed, set_up_class)
}
