// Tabling bills and amendments.
import tasks
import server/scenarios
import ./classroom {
  Class, amend, busy_class, call_sitting, fresh_air, middle_way, open_class, results, whip,
  with_server,
}

test "leaders table business, and the speaker may rule it out" with scenarios {
  with_server(() => {
    Class { path, tess, ann, bo, .. } = busy_class()
    expect tess.get("{path}/paper").json_at("bills.0.amendments.0")
      == `{"number":3,"mover":"Blue","change":{"strike":"free_buses"}}`
    expect tess.post("{path}/bills", fresh_air).text_at("error") == "leaders_only"
    expect ann.delete("{path}/questions/3").text_at("error") == "speaker_only"
    expect tess.delete("{path}/questions/3").status() == 204
    expect bo.get("{path}/paper").int_at("bills.0.amendments.0.number") == 4
  })
}

test "a bill has one to four known clauses, on different topics" with scenarios {
  with_server(() => {
    Class { path, ann, .. } = open_class()
    for clauses in [
      `[]`,
      `["free_cake"]`,
      `["free_buses","new_motorway"]`,
      `["free_buses","wind_farms","green_belt","no_homework","mansion_tax"]`,
    ] {
      expect ann.post("{path}/bills", `{"title":"A","clauses":` + clauses + "}").status() == 400
    }
  })
}

test "bills that are tabled at once are all kept, but only one from each party" with scenarios {
  with_server(() => {
    Class { path, ann, bo, cy, .. } = open_class()
    leaders = [ann, ann, bo, cy]
    replies =
      simulate(only: [], () => tasks.map_index(4, i => leaders[i].post("{path}/bills", fresh_air)))
    tabled = replies.filter(reply => reply.status() == 201)
    expect tabled.map(reply => reply.int_at("number")).sorted() == [2, 3, 4]
    expect ann.get("{path}/paper").int_at("bills.size") == 3
  })
}

test "an amendment can take a bill past four clauses" with scenarios {
  with_server(() => {
    Class { path, tess, ann, bo, cy, .. } = open_class()
    expect ann.post("{path}/bills", middle_way).int_at("number") == 2
    expect amend(bo, path, :add(:mobile_doctors)).int_at("number") == 3
    for leader in [ann, bo, cy] {
      for question in [2, 3] { expect whip(leader, path, question, "aye").status() == 200 }
    }

    monday = call_sitting(tess, path, "monday")
    expect results(monday, "bills.0.amendments") == ["carried 30 to 0"]
    expect results(monday) == ["carried 30 to 0"]
    expect monday.json_at("laws")
      == `["park_and_ride","homework_clubs","home_insulation","flats_over_shops","mobile_doctors"]`
  })
}
