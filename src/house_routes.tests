// What the members' page and the standings show.
import server/scenarios
import ./classroom { Class, busy_class, call_sitting, gather, whip, with_server }
import ./house

test "the members and the standings name the right parties and clauses" with scenarios {
  with_server(() => {
    Class { path, tess, .. } = gather()
    (seed, parties) = (each(1..=3), ["Amber", "Blue", "Coral"])
    expect tess.post("{path}/opening", json.object().put("seed", seed).finish()).status() == 200
    (elected, members) = (house.elect(seed, 3), tess.get("{path}/members"))
    for seat, member in elected.members {
      expect members.text_at("{seat}.name") == member.name
      expect members.text_at("{seat}.district") == member.district
      expect members.text_at("{seat}.party") == parties[member.party]
      for at, petition in member.petitions {
        expect members.text_at("{seat}.petitions.{at}.clause") == petition.clause.name
      }
    }

    standings = tess.get("{path}/standings")
    expect standings.text_at("government") == parties[elected.government]
    expect standings.text_at("next_in_line") == parties[elected.next_in_line()]
    ranked = List.filled_by(3, at => standings.text_at("parties.{at}.party"))
    for party, name in parties {
      row = "parties.{ranked.find(name) else panic("every party is listed")}"
      expect standings.int_at("{row}.seats") == elected.seats(party)
      expect standings.json_at("{row}.platform") == json.encode(elected.parties[party].platform)
    }
  })
}

test "the standings follow the night's results" with scenarios {
  with_server(() => {
    Class { path, tess, ann, bo, cy, .. } = busy_class()
    for leader in [ann, bo, cy] {
      for question in [2, 3] { expect whip(leader, path, question, "aye").status() == 200 }
      expect whip(leader, path, 1, "no").status() == 200
    }

    morning = cy.get("{path}/standings")
    expect morning.int_at("laws.size") == 0
    expect call_sitting(tess, path, "monday").text_at("confidence.government")
      == morning.text_at("government")

    night = cy.get("{path}/standings")
    expect night.text_at("government") == morning.text_at("next_in_line")
    expect night.text_at("laws.0.text") == "Wind farms shall be built along the coast."
    expect night.int_at("parties.0.place") == 1
    expect night.int_at("parties.0.score.total") >= night.int_at("parties.2.score.total")
  })
}
