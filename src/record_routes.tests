// What a published sitting and its votes show.
import server/scenarios { day, wait }
import ./classroom {
  Class, accept, busy_class, call_sitting, offer, open_class, two_party_class, whip, with_server,
}

test "a night's summary says who moved what" with scenarios {
  with_server(() => {
    Class { path, tess, bo, .. } = two_party_class()
    monday = call_sitting(tess, path, "monday")
    expect monday.int_at("bills.size") == 1 and monday.int_at("bills.0.number") == 2
    expect monday.text_at("bills.0.title") == "Fresh Air"
    expect monday.text_at("bills.0.mover") == "Amber"
    expect monday.json_at("bills.0.as_tabled") == `["free_buses","wind_farms"]`
    expect monday.json_at("bills.0.as_amended") == `["wind_farms"]`
    expect monday.json_at("bills.0.amendments")
      == `[{"number":3,"mover":"Blue","change":{"strike":"free_buses"},"result":"carried",`
        + `"tally":{"ayes":10,"noes":3,"abstentions":7,"rebels":1}}]`
    expect bo.get("{path}/sittings/monday").body == monday.body
  })
}

test "Monday's record reads the same after Friday" with scenarios {
  with_server(() => {
    Class { path, tess, ann, bo, .. } = busy_class()
    expect accept(bo, path, offer(ann, path, "Blue", 3, 2)).status() == 200
    expect whip(bo, path, 2, "no").status() == 200
    expect call_sitting(tess, path, "monday").text_at("promises.1.verdict") == "broken"

    pages = ["sittings/monday", "votes/1", "votes/2", "votes/3"]
    published = pages.map(page => ann.get("{path}/{page}"))
    expect published.all(reply => reply.status() == 200)
    wait(5 * day)
    expect ann.get(path).text_at("stage") == "dissolved"
    expect pages.map(page => ann.get("{path}/{page}").body) == published.map(reply => reply.body)
  })
}

test "a published vote names each member once, and shows why each rebel rebelled" with scenarios {
  with_server(() => {
    Class { path, tess, ann, bo, cy, .. } = open_class()
    for leader in [ann, bo, cy] { expect whip(leader, path, 1, "aye").status() == 200 }
    members = tess.get("{path}/members")
    tally = call_sitting(tess, path, "monday").json_at("confidence.tally")
    vote = cy.get("{path}/votes/1")
    seats = members.int_at("size")
    var rebels = 0
    for seat in 0..seats {
      ballot = "ballots.{seat}"
      (pressure, loyalty) = (vote.int_at("{ballot}.pressure"), vote.int_at("{ballot}.loyalty"))
      expect vote.text_at("{ballot}.member") == members.text_at("{seat}.name")
      expect loyalty == members.int_at("{seat}.loyalty")
      expect pressure == 2 * members.int_at("{seat}.mood")  // Every petition has been ignored.

      is_outweighed = -pressure > loyalty
      expect vote.text_at("{ballot}.vote") == if is_outweighed { "no" } else { "aye" }
      expect vote.json_at("{ballot}.rebelled") == "{is_outweighed}"
      rebels += Int(is_outweighed)
    }

    expect 0 < rebels < seats and vote.int_at("ballots.size") == seats
    expected = json.object().put("ayes", seats - rebels).put("noes", rebels).put("abstentions", 0)
    expect tally == expected.put("rebels", rebels).finish() and vote.json_at("tally") == tally
  })
}
