// These tests run the real server on a simulated network, disk and clock.
import json
import tasks
import server/access_test { Customer }
import server/request_search
import server/scenarios { anonymous, day, kill, move_clock, start, wait }
import server/two_worlds
import ./classroom {
  Class, accept, busy_class, call_sitting, found_party, fresh_air, gather, invite, log_in, offer,
  open_class, opening, refusal, remove_party, sign_up, strike_buses, swap_buses, take_up, turn_down,
  two_party_class, under_key, whip, with_server,
}
import ./deal_routes { Offer, Term }
import ./division { Vote }
import ./house

test "a chamber is set up once for each idempotency key, even across a crash" with scenarios {
  with_server(() => {
    tess = under_key(sign_up("tess"), "k")
    first = tess.post("/chambers", `{"name":"9B"}`)
    expect first.status() == 201
    kill()
    start([])
    expect tess.post("/chambers", `{"name":"9B"}`).text_at("id") == first.text_at("id")
  })
}

test "an old session needs the password to delete the account" with scenarios {
  with_server(() => {
    ann = sign_up("ann")
    wait(day)
    expect ann.delete("/me").status() == 403
    expect ann.call("DELETE", "/me", `{"password":"ann password"}`).status() == 204
  })
}

test "visitors join with the code, which only the speaker is shown" with scenarios {
  with_server(() => {
    Class { path, code, tess, ann, dee, .. } = gather()
    expect dee.get(path).status() == 404 and dee.get("/chambers").int_at("size") == 0
    expect found_party(dee, "AAAAAAAAAA", "Dusk").status() == 404
    expect found_party(dee, code, "amber").text_at("error") == "name_taken"
    expect found_party(dee, code.lower_ascii(), "Dusk").text_at("your_party") == "Dusk"
    expect tess.get(path).json_at("parties") == `["Amber","Blue","Coral","Dusk"]`
    expect tess.get("/chambers").text_at("0.code") == code
    expect ann.get("/chambers").text_at("0.your_party") == "Amber"
    expect not ann.get(path).contains(code)
  })
}

test "a chamber keeps its name and its code when a party is founded" with scenarios {
  with_server(() => {
    tess = sign_up("tess")
    made = tess.post("/chambers", `{"name":"Class 9B"}`)
    code = made.text_at("code")
    expect found_party(sign_up("ann"), code, "Amber").text_at("name") == "Class 9B"
    shown = tess.get("/chambers/{made.text_at("id")}")
    expect shown.text_at("name") == "Class 9B" and shown.text_at("code") == code
  })
}

test "of two visitors who ask for one name at once, only one gets it" with scenarios {
  with_server(() => {
    Class { code, dee, eve, .. } = gather()
    visitors = [dee, eve]
    statuses = simulate(
      only: [],
      () => tasks.map_index(2, i => found_party(visitors[i], code, "Dusk").status()),
    )
    expect statuses.sorted() == [201, 409]
  })
}

test "only the speaker removes a party, and its leader can't come back with the old code"
    with scenarios {
  with_server(() => {
    Class { path, code, tess, ann, bo, .. } = gather()
    expect remove_party(bo, path, "Amber").status() == 403 and bo.delete(path).status() == 403
    expect remove_party(tess, path, "Amber").json_at("parties") == `["Blue","Coral"]`
    expect ann.get(path).status() == 404 and found_party(ann, code, "Amber").status() == 404
    expect bo.get(path).text_at("your_party") == "Blue"
    expect tess.delete(path).status() == 204 and bo.get(path).status() == 404
  })
}

test "no name puts a party out of the speaker's reach" with scenarios {
  with_server(() => {
    Class { path, code, tess, dee, .. } = gather()
    name = each("..", "../a/%? é")
    expect found_party(dee, code, name).status() == 201
    expect remove_party(tess, path, name).int_at("parties.size") == 3
  })
}

test "a party can't pose as another, or hide from the speaker, by what can't be seen"
    with scenarios {
  with_server(() => {
    Class { path, code, tess, dee, .. } = gather()
    expect found_party(dee, code, "Amber\u{200B}").status() == 409
    expect found_party(dee, code, "\u{200B}").status() == 400
    expect found_party(dee, code, "Red\u{A0}Dusk\u{200B}").status() == 201
    expect remove_party(tess, path, "Red Dusk").int_at("parties.size") == 3
  })
}

test "an annotation mark, a hieroglyph's joiner or the Khitan filler makes no new name"
    with scenarios {
  with_server(() => {
    Class { code, dee, eve, .. } = gather()
    joiners = "\u{13430}\u{13431}\u{13432}\u{13433}\u{13434}\u{13435}\u{13436}\u{13437}\u{13438}"
    for char in "\u{FFF9}\u{FFFA}\u{FFFB}{joiners}\u{16FE4}".chars {
      expect refusal(found_party(dee, code, "Amber{char}")) == "409 name_taken"
      expect found_party(dee, code, "{char}").status() == 400
    }

    expect found_party(dee, code, "Rose").status() == 201
    expect found_party(eve, code, "Rosé").status() == 201
  })
}

test "a party outlasts its leader's account, and a chamber goes with its speaker's" with scenarios {
  with_server(() => {
    Class { path, tess, ann, bo, .. } = gather()
    other = gather("other")
    expect ann.delete("/me").status() == 204
    wait(1m)
    expect bo.get(path).int_at("parties.size") == 3
    expect tess.delete("/me").status() == 204
    wait(1m)
    expect bo.get(path).status() == 404 and other.bo.get(other.path).status() == 200
  })
}

test "a deleted account leaves every chamber, even across a crash" with scenarios {
  with_server(() => {
    Class { path, tess, ann, bo, .. } = gather()
    for _ in 0..3 {
      code = ann.post("/chambers", `{"name":"Club"}`).text_at("code")
      expect found_party(bo, code, "Blue").status() == 201
    }

    expect ann.delete("/me").status() == 204
    kill()
    start([])
    wait(1m)
    expect bo.get("/chambers").int_at("size") == 1 and tess.get(path).int_at("parties.size") == 3
  })
}

test "opening a chamber elects its members, and closes its doors" with scenarios {
  with_server(() => {
    Class { path, code, tess, ann, dee, .. } = gather()
    expect ann.get("{path}/members").text_at("error") == "not_open"
    expect ann.post("{path}/opening", `{}`).status() == 403
    expect tess.post("{path}/opening", `{"first_sitting":"2027-03-01T08:00:00Z"}`).status() == 400
    expect tess.post("{path}/opening", `{}`).text_at("next_sitting") == "2027-03-02T00:00:00.000Z"

    members = ann.get("{path}/members")
    expect 21 <= members.int_at("size") <= 33 and members.text_at("0.party") == "Amber"
    expect members.text_at("0.petitions.1.answer") == "ignored" and members.int_at("0.mood") < 0
    expect anonymous().get("/clauses").contains(members.text_at("0.petitions.1.clause"))

    expect tess.post("{path}/opening", `{}`).text_at("error") == "already_open"
    expect remove_party(tess, path, "Amber").text_at("error") == "already_open"
    expect found_party(dee, code, "Dusk").text_at("error") == "already_open"
  })
}

test "the members and the standings name the right parties and clauses" with scenarios {
  with_server(() => {
    Class { path, tess, .. } = gather()
    (seed, parties) = (each(1..=3), ["Amber", "Blue", "Coral"])
    expect tess.post("{path}/opening", json.object().put("seed", seed).finish()).status() == 200
    (elected, members) = (house.elect(seed, 3), tess.get("{path}/members"))
    for seat, member in elected.members {
      expect members.text_at("{seat}.name") == member.name
      expect members.text_at("{seat}.district") == member.district
      expect members.text_at("{seat}.party") == parties[member.party]
      for at, petition in member.petitions {
        expect members.text_at("{seat}.petitions.{at}.clause") == petition.clause.name
      }
    }

    standings = tess.get("{path}/standings")
    expect standings.text_at("government") == parties[elected.government]
    expect standings.text_at("next_in_line") == parties[elected.next_in_line()]
    ranked = List.filled_by(3, at => standings.text_at("parties.{at}.party"))
    for party, name in parties {
      row = "parties.{ranked.find(name) else panic("every party is listed")}"
      expect standings.int_at("{row}.seats") == elected.seats(party)
      expect standings.json_at("{row}.platform") == json.encode(elected.parties[party].platform)
    }
  })
}

test "a chamber needs two parties to open" with scenarios {
  with_server(() => {
    Class { path, tess, .. } = gather()
    for party in ["Amber", "Blue"] { expect remove_party(tess, path, party).status() == 200 }
    expect tess.post("{path}/opening", `{}`).text_at("error") == "too_few_parties"
  })
}

test "leaders table business, and the speaker may rule it out" with scenarios {
  with_server(() => {
    Class { path, tess, ann, bo, .. } = busy_class()
    expect tess.get("{path}/paper").json_at("bills.0.amendments.0")
      == `{"number":3,"mover":"Blue","change":{"strike":"free_buses"}}`
    expect tess.post("{path}/bills", fresh_air).text_at("error") == "leaders_only"
    expect ann.delete("{path}/questions/3").text_at("error") == "speaker_only"
    expect tess.delete("{path}/questions/3").status() == 204
    expect bo.get("{path}/paper").int_at("bills.0.amendments.0.number") == 4
  })
}

test "a bill has one to four known clauses, on different topics" with scenarios {
  with_server(() => {
    Class { path, ann, .. } = open_class()
    for clauses in [
      `[]`,
      `["free_cake"]`,
      `["free_buses","new_motorway"]`,
      `["free_buses","wind_farms","green_belt","no_homework","mansion_tax"]`,
    ] {
      expect ann.post("{path}/bills", `{"title":"A","clauses":` + clauses + "}").status() == 400
    }
  })
}

test "bills that are tabled at once are all kept, but only one from each party" with scenarios {
  with_server(() => {
    Class { path, ann, bo, cy, .. } = open_class()
    leaders = [ann, ann, bo, cy]
    replies =
      simulate(only: [], () => tasks.map_index(4, i => leaders[i].post("{path}/bills", fresh_air)))
    tabled = replies.filter(reply => reply.status() == 201)
    expect tabled.map(reply => reply.int_at("number")).sorted() == [2, 3, 4]
    expect ann.get("{path}/paper").int_at("bills.size") == 3
  })
}

test "a leader sets a whip, and is told how their own members would take it" with scenarios {
  with_server(() => {
    Class { path, tess, ann, bo, .. } = busy_class()
    expect ann.get("{path}/paper").text_at("bills.0.your_whip") == "aye"
    expect bo.get("{path}/paper").text_at("bills.0.your_whip") == "free"

    forecast = whip(bo, path, 2, "no")
    expect forecast.text_at("ballots.0.whip") == "no" and forecast.contains("Blue")
    expect not forecast.contains("Amber") and not forecast.contains("Coral")
    expect bo.get("{path}/questions/2/forecast").body == forecast.body
    expect bo.get("{path}/paper").text_at("bills.0.your_whip") == "no"

    expect whip(bo, path, 5, "no").status() == 404 and whip(tess, path, 2, "no").status() == 403
    expect tess.delete("{path}/questions/2").status() == 204
    expect whip(bo, path, 3, "no").status() == 404
  })
}

// A sitting is meant to reveal the day's secrets.
const publishing: [Str] = ["POST /chambers/:id/sittings"]

test "nobody else can tell what a party's whip is, or that it has a deal or an invitation"
    with scenarios {
  set_time_limit(10m)
  two_worlds.run(with_server, except: publishing, worlds => {
    Class { path, tess, ann, bo, cy, .. } = busy_class()
    _ = worlds.secretly(owner: bo, outsiders: [ann, tess, anonymous()], () => {
      _ = accept(cy, path, offer(bo, path, "Coral", 3, 4))
      _ = take_up(cy, path, invite(bo, path, "Coral"))
      whip(bo, path, 2, "no")
    })

    expect invite(ann, path, "Coral").status() == 201
    for outsider in [ann, tess, anonymous()] { _ = remove_party(outsider, path, "Blue") }
    worlds.also_get(["{path}/questions/2/forecast"])
  })
}

test "a deal's partner can't tell whether the whip will keep it" with scenarios {
  set_time_limit(10m)
  two_worlds.run(with_server, worlds => {
    Class { path, bo, cy, .. } = busy_class()
    struck = offer(bo, path, "Coral", 2, 3)
    expect accept(cy, path, struck).status() == 200
    _ = worlds.secretly(owner: bo, outsiders: [cy], () => whip(bo, path, 2, "no"))

    // The test couldn't make these up, since their inputs have to agree.
    expect accept(cy, path, struck).status() == 200
    expect accept(bo, path, offer(cy, path, "Blue", 4, 2)).status() == 200
    expect whip(cy, path, 2, "aye").status() == 200
    expect remove_party(cy, path, "Blue").status() == 403
    worlds.also_get(["{path}/questions/2/forecast"])
  })
}

test "offers and invitations that are never accepted stay secret, even after the sitting"
    with scenarios {
  set_time_limit(10m)
  two_worlds.run(with_server, worlds => {
    Class { path, tess, ann, bo, cy, .. } = busy_class()
    hidden = worlds.secretly(owner: bo, outsiders: [ann, tess], () => {
      expect invite(bo, path, "Coral").status() == 201

      // With the last, that's his limit.
      for i in 0..9 { _ = offer(bo, path, "Coral", 1 + i / 3, 1 + i % 3) }
      offer(bo, path, "Coral", 2, 4)
    })

    _ = bo.get("{path}/deals")
    expect accept(ann, path, hidden).status() == 404
    expect ann.delete("{path}/deals/{hidden.text_at("id")}").status() == 404
    expect accept(cy, path, offer(ann, path, "Coral", 1, 2)).status() == 200
    expect tess.delete("{path}/questions/4").status() == 204
    expect call_sitting(tess, path, "monday").int_at("promises.size") == 2
    for outsider in [ann, tess] { _ = remove_party(outsider, path, "Blue") }
    worlds.also_get(["{path}/sittings/monday", "{path}/votes/2", "{path}/votes/3"])
  })
}

test "at night the service holds the votes, and publishes them" with scenarios {
  with_server(() => {
    Class { path, tess, ann, bo, cy, .. } = busy_class()
    for leader in [ann, bo, cy] {
      for question in [2, 3] { expect whip(leader, path, question, "aye").status() == 200 }
      expect whip(leader, path, 1, "no").status() == 200
    }

    seats = ann.get("{path}/members").int_at("size")
    wait(11h)
    expect ann.get("{path}/sittings/monday").status() == 404
    wait(2h)

    monday = cy.get("{path}/sittings/monday")
    expect monday.text_at("bills.0.amendments.0.result") == "carried"
    expect monday.text_at("bills.0.amendments.1.result") == "fell"
    expect monday.int_at("bills.0.amendments.1.fell_after") == 3
    expect monday.text_at("bills.0.result") == "carried"
      and monday.json_at("laws") == `["wind_farms"]`
    expect monday.json_at("confidence.survived") == "false"
    for question in [1, 2, 3] {
      expect tess.get("{path}/votes/{question}").int_at("ballots.size") == seats
    }

    expect tess.get("{path}/votes/4").status() == 404

    tuesday = ann.get("{path}/paper")
    expect tuesday.text_at("day") == "tuesday" and tuesday.int_at("bills.size") == 0
    expect tuesday.text_at("confidence.mover") == monday.text_at("confidence.successor")
    expect whip(ann, path, 1, "aye").status() == 404
    expect ann.get(path).text_at("next_sitting") == "2027-03-02T21:00:00.000Z"
  })
}

test "the chamber is dissolved after Friday, and its record stays" with scenarios {
  with_server(() => {
    Class { path, ann, .. } = open_class()
    wait(4 * day)
    expect ann.get("{path}/paper").text_at("day") == "friday"
    wait(day)
    expect ann.get(path).text_at("stage") == "dissolved"
    expect ann.post("{path}/bills", fresh_air).text_at("error") == "not_in_session"
    expect ann.get("{path}/sittings/friday").int_at("confidence.number") == 5
  })
}

test "a server that was down for days holds one sitting when it's back" with scenarios {
  with_server(() => {
    Class { path, ann, .. } = busy_class()
    kill()
    wait(3 * day)
    start([])
    wait(1h)
    expect ann.get("{path}/sittings/monday").int_at("bills.size") == 1
    expect ann.get("{path}/paper").text_at("day") == "tuesday"
  })
}

test "whatever fails, the night is held once, with every order that was acknowledged"
    with scenarios {
  set_time_limit(5m)
  with_server(() => {
    Class { path, ann, bo, .. } = busy_class()
    wait(12h - 1m)
    told = simulate(() => {
      reply = whip(bo, path, 1, "abstain")
      wait(2m)
      reply
    })

    wait(10m)
    expect ann.get("{path}/paper").text_at("day") == "tuesday"
    expect ann.get("{path}/sittings/monday").int_at("bills.0.amendments.size") == 2
    if told.end is :status(200) {
      expect ann.get("{path}/votes/1").contains(`"whip":"abstain"`)
    }
  })
}

test "the speaker can hold a sitting early, and two clicks hold just one" with scenarios {
  with_server(() => {
    Class { path, tess, ann, .. } = busy_class()
    expect call_sitting(ann, path, "monday").text_at("error") == "speaker_only"
    expect call_sitting(tess, path, "tuesday").text_at("error") == "wrong_day"
    statuses =
      simulate(only: [], () => tasks.map_index(2, _ => call_sitting(tess, path, "monday").status()))
    expect statuses.sorted() == [201, 409]
    wait(13h)  // The time that was set for Monday passes.
    expect ann.get("{path}/paper").text_at("day") == "tuesday"
  })
}

test "the speaker can put a sitting off" with scenarios {
  with_server(() => {
    Class { path, tess, ann, .. } = open_class()
    wednesday = `{"at":"2027-03-03T19:00:00+01:00"}`
    expect ann.put("{path}/next-sitting", wednesday).status() == 403
    expect tess.put("{path}/next-sitting", `{"at":"2027-03-01T08:59:00Z"}`).status() == 400
    expect tess.put("{path}/next-sitting", wednesday).status() == 204
    wait(2 * day)
    expect ann.get("{path}/paper").text_at("day") == "monday"
    wait(10h)
    expect ann.get(path).text_at("next_sitting") == "2027-03-04T18:00:00.000Z"
  })
}

test "a sitting that's due between two milliseconds isn't refused as early" with scenarios {
  with_server(() => {
    Class { path, tess, .. } = open_class()
    expect tess.put("{path}/next-sitting", `{"at":"2027-03-01T10:00:00.000999Z"}`).status() == 204
    wait(1h)
    expect tess.get("{path}/sittings/monday").status() == 200
  })
}

test "a sitting can be up to a year away, and held early all the same" with scenarios {
  with_server(() => {
    Class { path, tess, .. } = open_class()
    expect tess.put("{path}/next-sitting", `{"at":"9999-12-31T23:59:59-23:00"}`).status() == 400
    expect tess.put("{path}/next-sitting", `{"at":"2028-03-01T23:00:00Z"}`).status() == 400
    expect tess.put("{path}/next-sitting", `{"at":"2028-02-29T23:00:00Z"}`).status() == 204
    expect call_sitting(tess, path, "monday").status() == 201
    expect tess.get(path).text_at("next_sitting") == "2028-02-29T23:00:00.000Z"
  })
}

// Sets the clock to 10:00 UTC on 8 January 2027.
fn go_to_january() { move_clock(1h - 52 * day) }

test "a distant date stands when sittings are held early" with scenarios {
  with_server(() => {
    go_to_january()
    Class { path, tess, .. } = gather()
    date = "2027-02-27T09:00:00.000Z"
    if each(true, false) {
      distant = json.object().put("first_sitting", date).finish()
      expect tess.post("{path}/opening", distant).status() == 200
    } else {
      expect tess.post("{path}/opening", `{}`).text_at("next_sitting") == "2027-01-09T00:00:00.000Z"
      expect tess.put("{path}/next-sitting", json.object().put("at", date).finish()).status() == 204
    }

    for today in ["monday", "tuesday"] {
      expect call_sitting(tess, path, today).status() == 201
      expect tess.get(path).text_at("next_sitting") == date
    }

    kill()
    start([])
    expect tess.get(path).text_at("next_sitting") == date
    wait(50 * day - 61m)
    ann = log_in("ann")  // Her first session has expired.
    for (today, tomorrow) in [("wednesday", "thursday"), ("thursday", "friday")] {
      expect ann.get("{path}/paper").text_at("day") == today
      wait(2m)
      expect ann.get("{path}/paper").text_at("day") == tomorrow
      wait(day - 2m)
    }
  })
}

test "a time within 12 hours gives way to the next day's, when its sitting is held early"
    with scenarios {
  with_server(() => {
    go_to_january()
    Class { path, tess, .. } = gather()
    expect tess.post("{path}/opening", `{"first_sitting":"2027-01-08T21:00:00Z"}`).status() == 200
    expect call_sitting(tess, path, "monday").status() == 201
    expect tess.get(path).text_at("next_sitting") == "2027-01-09T21:00:00.000Z"
  })
}

test "a deal that's struck by day is judged at night" with scenarios {
  with_server(() => {
    Class { path, tess, ann, bo, cy, .. } = busy_class()
    offered = offer(ann, path, "Blue", 3, 2)
    _ = offer(ann, path, "Coral", 4, 2)  // This is never accepted, so it promises nothing.
    expect bo.get("{path}/deals").text_at("0.status") == "offered_to_us"
    expect bo.get("{path}/paper").text_at("bills.0.your_whip") == "free"
    expect accept(ann, path, offered).status() == 403 and accept(cy, path, offered).status() == 404
    expect accept(bo, path, offered).json_at("we") == `{"question":2,"vote":"aye"}`
    expect bo.get("{path}/paper").text_at("bills.0.your_whip") == "aye"
    expect bo.get("{path}/paper").json_at("bills.0.breaks_promise") == "false"

    expect whip(bo, path, 2, "no").status() == 200
    expect bo.get("{path}/paper").json_at("bills.0.breaks_promise") == "true"
    expect call_sitting(tess, path, "monday").json_at("promises")
      == `[{"by":"Amber","to":"Blue","question":3,"vote":"aye","verdict":"kept"},`
        + `{"by":"Blue","to":"Amber","question":2,"vote":"aye","verdict":"broken"}]`
    expect ann.get("{path}/deals").int_at("size") == 0
  })
}

test "of two promises that conflict, the earlier offer's is kept, whichever was accepted first"
    with scenarios {
  with_server(() => {
    Class { path, tess, ann, bo, cy, .. } = busy_class()
    earlier = offer(bo, path, "Amber", 2, 3)
    later = bo.post(
      "{path}/deals",
      `{"party":"Coral","we":{"question":2,"vote":"no"},"they":{"question":3,"vote":"aye"}}`,
    )
    expect accept(cy, path, later).status() == 200 and accept(ann, path, earlier).status() == 200
    expect bo.get("{path}/paper").text_at("bills.0.your_whip") == "aye"

    monday = call_sitting(tess, path, "monday")
    verdicts =
      List.filled_by(monday.int_at("promises.size"), at => monday.text_at("promises.{at}.verdict"))
    expect verdicts == ["kept", "kept", "broken", "kept"]
  })
}

test "an offer needs another party and today's questions, and a party has ten" with scenarios {
  with_server(() => {
    Class { path, ann, bo, .. } = busy_class()
    for party in ["Amber", "Dusk"] {
      expect offer(ann, path, party, 1, 2).text_at("error") == "no_such_party"
    }

    expect offer(ann, path, "Blue", 1, 5).status() == 409
      and offer(ann, path, "Blue", 5, 1).status() == 409
    for i in 0..10 {
      expect offer(ann, path, "Blue", 1 + i / 4, 1 + i % 4).status() == 201
    }

    expect refusal(offer(ann, path, "Blue", 3, 2)) == "409 already_offered"
    expect offer(ann, path, "Coral", 1, 2).text_at("error") == "too_many_offers"
    expect offer(bo, path, "Amber", 1, 4).status() == 201
  })
}

test "an offer can't be repeated by either party, until it's called off" with scenarios {
  with_server(() => {
    Class { path, ann, bo, .. } = two_party_class()
    first = offer(bo, path, "Amber", 2, 3)
    expect first.status() == 201
    expect refusal(offer(bo, path, "Amber", 2, 3)) == "409 already_offered"
    expect refusal(offer(ann, path, "Blue", 3, 2)) == "409 already_offered"
    expect offer(ann, path, "Blue", 2, 3).status() == 201

    expect ann.delete("{path}/deals/{first.text_at("id")}").status() == 204
    withdrawn = offer(bo, path, "Amber", 2, 3)
    expect bo.delete("{path}/deals/{withdrawn.text_at("id")}").status() == 204
    again = offer(bo, path, "Amber", 2, 3)
    expect again.status() == 201 and accept(ann, path, again).status() == 200
    expect refusal(offer(bo, path, "Amber", 2, 3)) == "409 already_offered"
  })
}

test "an offer that differs in any party, question or vote is another deal" with scenarios {
  with_server(() => {
    Class { path, ann, bo, cy, .. } = busy_class()
    expect offer(bo, path, "Amber", 2, 3).status() == 201
    terms = [2, 3].flat_map(question => Vote.all.map(vote => Term { question, vote }))
    var refused = List<Text>()
    for (leader, party) in [(bo, "Amber"), (ann, "Blue"), (bo, "Coral"), (cy, "Amber")] {
      for we in terms {
        for they in terms {
          reply = leader.post("{path}/deals", json.encode(Offer { party, we, they }))
          if reply.status() != 201 {
            expect refusal(reply) == "409 already_offered"
            refused.push("{leader.name}: {we.vote} {we.question}, {they.vote} {they.question}")
          } else {
            expect leader.delete("{path}/deals/{reply.text_at("id")}").status() == 204
          }
        }
      }
    }

    expect refused == ["bo: aye 2, aye 3", "ann: aye 3, aye 2"]
  })
}

test "a deal that's offered several times at once is saved once" with scenarios {
  with_server(() => {
    Class { path, ann, bo, .. } = two_party_class()
    replies = simulate(only: [], () => tasks.map_index(3, i => {
      if i == 0 { offer(ann, path, "Blue", 3, 2) } else { offer(bo, path, "Amber", 2, 3) }
    }))

    expect replies.map(reply => reply.status()).sorted() == [201, 409, 409]
    expect ann.get("{path}/deals").int_at("size") == 1
  })
}

test "different deals are judged separately, even where they share a promise" with scenarios {
  with_server(() => {
    Class { path, tess, ann, bo, .. } = two_party_class()
    for theirs in [3, 1] {
      expect accept(ann, path, offer(bo, path, "Amber", 2, theirs)).status() == 200
    }

    expect whip(bo, path, 2, "no").status() == 200
    expect call_sitting(tess, path, "monday").json_at("promises")
      == `[{"by":"Blue","to":"Amber","question":2,"vote":"aye","verdict":"broken"},`
        + `{"by":"Amber","to":"Blue","question":3,"vote":"aye","verdict":"kept"},`
        + `{"by":"Blue","to":"Amber","question":2,"vote":"aye","verdict":"broken"},`
        + `{"by":"Amber","to":"Blue","question":1,"vote":"aye","verdict":"kept"}]`
    standings = bo.get("{path}/standings")
    expect standings.text_at("parties.1.party") == "Blue"
    expect standings.int_at("parties.1.score.promises") == -60
  })
}

test "a ruling ends the deals about that question" with scenarios {
  with_server(() => {
    Class { path, tess, ann, bo, .. } = busy_class()
    for question in [3, 4] {
      expect accept(bo, path, offer(ann, path, "Blue", question, 2)).status() == 200
    }

    expect tess.delete("{path}/questions/3").status() == 204
    left = ann.get("{path}/deals")
    expect left.int_at("size") == 1 and left.int_at("0.we.question") == 4
  })
}

test "an offer that's withdrawn as it's accepted is one or the other" with scenarios {
  with_server(() => {
    Class { path, ann, bo, .. } = busy_class()
    offered = offer(ann, path, "Blue", 3, 2)
    statuses = simulate(only: [], () => tasks.map_index(2, i => {
      reply = if i == 0 {
        accept(bo, path, offered)
      } else {
        ann.delete("{path}/deals/{offered.text_at("id")}")
      }

      reply.status()
    }))

    left = ann.get("{path}/deals").int_at("size")
    expect (statuses == [200, 409] and left == 1) or (statuses == [404, 204] and left == 0)
  })
}

test "a leader's whips and promises outlast their account" with scenarios {
  with_server(() => {
    Class { path, tess, ann, bo, .. } = busy_class()
    expect accept(bo, path, offer(ann, path, "Blue", 3, 2)).status() == 200
    expect whip(ann, path, 1, "abstain").status() == 200
    expect ann.delete("/me").status() == 204
    wait(13h)
    expect bo.get("{path}/votes/1").text_at("ballots.0.whip") == "abstain"
    expect bo.get("{path}/sittings/monday").text_at("promises.0.verdict") == "kept"
    expect sign_up("ann").get(path).status() == 404

    expect whip(bo, path, 5, "no").status() == 200
    expect tess.call("DELETE", "/me", `{"password":"tess password"}`).status() == 204
    wait(1m)
    expect bo.get(path).status() == 404
  })
}

test "an offer outlasts its leader's account, and each deal's promise is judged by itself"
    with scenarios {
  with_server(() => {
    Class { path, tess, ann, bo, .. } = busy_class()
    offers = [offer(ann, path, "Blue", 3, 2), offer(ann, path, "Blue", 3, 1)]
    expect whip(ann, path, 3, "no").status() == 200 and ann.delete("/me").status() == 204
    wait(1m)
    for offered in offers { expect accept(bo, path, offered).status() == 200 }
    expect call_sitting(tess, path, "monday").json_at("promises").count("broken") == 2
  })
}

test "an order that races the sitting either counts or is refused" with scenarios {
  with_server(() => {
    Class { path, tess, ann, bo, .. } = busy_class()
    offered = offer(ann, path, "Blue", 3, 2)
    statuses = simulate(only: [], () => tasks.map_index(3, i => {
      reply = match i {
        0 => whip(ann, path, 1, "abstain")
        1 => accept(bo, path, offered)
        else => call_sitting(tess, path, "monday")
      }

      reply.status()
    }))

    is_whipped = ann.get("{path}/votes/1").text_at("ballots.0.whip") == "abstain"
    is_struck = ann.get("{path}/sittings/monday").int_at("promises.size") == 2
    expect statuses == [if is_whipped { 200 } else { 404 }, if is_struck { 200 } else { 404 }, 201]
    expect ann.get("{path}/deals").int_at("size") == 0
  })
}

test "a night's summary says who moved what" with scenarios {
  with_server(() => {
    Class { path, tess, bo, .. } = two_party_class()
    monday = call_sitting(tess, path, "monday")
    expect monday.int_at("bills.size") == 1 and monday.int_at("bills.0.number") == 2
    expect monday.text_at("bills.0.title") == "Fresh Air"
    expect monday.text_at("bills.0.mover") == "Amber"
    expect monday.json_at("bills.0.as_tabled") == `["free_buses","wind_farms"]`
    expect monday.json_at("bills.0.as_amended") == `["wind_farms"]`
    expect monday.json_at("bills.0.amendments")
      == `[{"number":3,"mover":"Blue","change":{"strike":"free_buses"},"result":"carried",`
        + `"tally":{"ayes":10,"noes":3,"abstentions":7,"rebels":1}}]`
    expect bo.get("{path}/sittings/monday").body == monday.body
  })
}

test "Monday's record reads the same after Friday" with scenarios {
  with_server(() => {
    Class { path, tess, ann, bo, .. } = busy_class()
    expect accept(bo, path, offer(ann, path, "Blue", 3, 2)).status() == 200
    expect whip(bo, path, 2, "no").status() == 200
    expect call_sitting(tess, path, "monday").text_at("promises.1.verdict") == "broken"

    pages = ["sittings/monday", "votes/1", "votes/2", "votes/3"]
    published = pages.map(page => ann.get("{path}/{page}"))
    expect published.all(reply => reply.status() == 200)
    wait(5 * day)
    expect ann.get(path).text_at("stage") == "dissolved"
    expect pages.map(page => ann.get("{path}/{page}").body) == published.map(reply => reply.body)
  })
}

test "the standings follow the night's results" with scenarios {
  with_server(() => {
    Class { path, tess, ann, bo, cy, .. } = busy_class()
    for leader in [ann, bo, cy] {
      for question in [2, 3] { expect whip(leader, path, question, "aye").status() == 200 }
      expect whip(leader, path, 1, "no").status() == 200
    }

    morning = cy.get("{path}/standings")
    expect morning.int_at("laws.size") == 0
    expect call_sitting(tess, path, "monday").text_at("confidence.government")
      == morning.text_at("government")

    night = cy.get("{path}/standings")
    expect night.text_at("government") == morning.text_at("next_in_line")
    expect night.text_at("laws.0.text") == "Wind farms shall be built along the coast."
    expect night.int_at("parties.0.place") == 1
    expect night.int_at("parties.0.score.total") >= night.int_at("parties.2.score.total")
  })
}

test "a published vote names each member once, and shows why each rebel rebelled" with scenarios {
  with_server(() => {
    Class { path, tess, ann, bo, cy, .. } = open_class()
    for leader in [ann, bo, cy] { expect whip(leader, path, 1, "aye").status() == 200 }
    members = tess.get("{path}/members")
    tally = call_sitting(tess, path, "monday").json_at("confidence.tally")
    vote = cy.get("{path}/votes/1")
    seats = members.int_at("size")
    var rebels = 0
    for seat in 0..seats {
      ballot = "ballots.{seat}"
      (pressure, loyalty) = (vote.int_at("{ballot}.pressure"), vote.int_at("{ballot}.loyalty"))
      expect vote.text_at("{ballot}.member") == members.text_at("{seat}.name")
      expect loyalty == members.int_at("{seat}.loyalty")
      expect pressure == 2 * members.int_at("{seat}.mood")  // Every petition has been ignored.

      is_outweighed = -pressure > loyalty
      expect vote.text_at("{ballot}.vote") == if is_outweighed { "no" } else { "aye" }
      expect vote.json_at("{ballot}.rebelled") == "{is_outweighed}"
      rebels += Int(is_outweighed)
    }

    expect 0 < rebels < seats and vote.int_at("ballots.size") == seats
    expected = json.object().put("ayes", seats - rebels).put("noes", rebels).put("abstentions", 0)
    expect tally == expected.put("rebels", rebels).finish() and vote.json_at("tally") == tally
  })
}

// The access test below can't reach every day, or every kind of amendment.
test "all week, outsiders are refused the very requests that work for the class" with scenarios {
  with_server(() => {
    Class { path, code, tess, ann, bo, dee, .. } = gather()
    other = open_class("other")
    expect found_party(dee, code, "Dusk").status() == 201
    expect remove_party(tess, path, "Dusk").status() == 200
    expect tess.post("{path}/opening", opening).status() == 200

    outsiders = [dee, other.tess, other.ann]
    for today in ["monday", "tuesday", "wednesday", "thursday", "friday"] {
      bill = ann.post("{path}/bills", fresh_air).int_at("number")
      for change in [strike_buses, swap_buses, `{"bill":2,"change":{"add":"green_belt"}}`] {
        body = change.replace(":2", ":{bill}")
        for outsider in outsiders {
          expect outsider.post("{path}/amendments", body).status() == 404
        }

        expect bo.post("{path}/amendments", body).status() == 201
      }

      for outsider in outsiders { expect call_sitting(outsider, path, today).status() == 404 }
      expect call_sitting(tess, path, today).status() == 201
      for outsider in outsiders {
        expect outsider.get("{path}/sittings/{today}").status() == 404
      }

      expect ann.get("{path}/sittings/{today}").int_at("bills.0.amendments.size") == 3
    }
  })
}

fn set_up_class(name: Str) -> Customer {
  Class { path, code, tess, ann, bo, cy, dee, .. } = gather(name)
  expect found_party(dee, code, "{name}Dusk").status() == 201
  expect remove_party(tess, path, "{name}Dusk").status() == 200
  expect tess.post("{path}/opening", `{}`).status() == 200
  expect tess.put("{path}/next-sitting", `{"at":"2027-03-02T21:00:00Z"}`).status() == 204
  expect call_sitting(tess, path, "monday").status() == 201
  expect tess.get("{path}/votes/1").status() == 200

  // On Tuesday, question 2 is confidence.
  expect ann.post("{path}/bills", fresh_air).int_at("number") == 3
  for change in [strike_buses, swap_buses] {
    expect bo.post("{path}/amendments", change.replace(":2", ":3")).status() == 201
  }

  expect tess.delete("{path}/questions/5").status() == 204
  expect whip(bo, path, 3, "no").status() == 200
  expect accept(bo, path, offer(ann, path, "{name}Blue", 4, 3)).status() == 200
  expect offer(bo, path, "{name}Amber", 2, 4).status() == 201

  // Nobody may invite the governing party.
  is_blue_in_office = tess.get("{path}/standings").text_at("government") == "{name}Blue"
  (host, guest, party) = if is_blue_in_office { (bo, ann, "Amber") } else { (ann, bo, "Blue") }
  expect take_up(guest, path, invite(host, path, "{name}{party}")).status() == 200
  expect turn_down(guest, path, invite(cy, path, "{name}{party}")).status() == 204
  expect invite(cy, path, "{name}{party}").status() == 201
  spare = log_in("{name}tess")
  Customer {
    people: [tess, ann, bo, cy],
    leavers: [(spare, spare.new_request("POST", "/logout", ""))],
  }
}

test "each route keeps classes apart" with scenarios {
  set_time_limit(5m)
  access_test.run(with_server, set_up_class, [:shared_input("POST /parties", "code")])
}

test "no sequence of requests breaks a rule" (seed: request_search.Seed) with scenarios {
  set_time_limit(5m)
  request_search.run(with_server, seed, set_up_class)
}
