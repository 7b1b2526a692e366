// Offering deals, accepting them, and judging their promises.
import tasks
import server/scenarios
import ./classroom {
  Class, accept, amend, busy_class, call_sitting, offer, open_class, points, promises_in, refusal,
  results, two_party_class, whip, with_server,
}
import ./deal_routes { Offer, Term }

test "a deal that's struck by day is judged at night" with scenarios {
  with_server(() => {
    Class { path, tess, ann, bo, cy, .. } = busy_class()
    offered = offer(ann, path, "Blue", 3, 2)
    _ = offer(ann, path, "Coral", 4, 2)  // This is never accepted, so it promises nothing.
    expect bo.get("{path}/deals").text_at("0.status") == "offered_to_us"
    expect bo.get("{path}/paper").text_at("bills.0.your_whip") == "free"
    expect accept(ann, path, offered).status() == 403 and accept(cy, path, offered).status() == 404
    expect accept(bo, path, offered).json_at("we") == `{"question":2,"vote":"aye"}`
    expect bo.get("{path}/paper").text_at("bills.0.your_whip") == "aye"
    expect bo.get("{path}/paper").json_at("bills.0.breaks_promise") == "false"

    expect whip(bo, path, 2, "no").status() == 200
    expect bo.get("{path}/paper").json_at("bills.0.breaks_promise") == "true"
    expect call_sitting(tess, path, "monday").json_at("promises")
      == `[{"by":"Amber","to":"Blue","question":3,"vote":"aye","verdict":"kept"},`
        + `{"by":"Blue","to":"Amber","question":2,"vote":"aye","verdict":"broken"}]`
    expect ann.get("{path}/deals").int_at("size") == 0
  })
}

test "of two promises that conflict, the earlier offer's is kept, whichever was accepted first"
    with scenarios {
  with_server(() => {
    Class { path, tess, ann, bo, cy, .. } = busy_class()
    earlier = offer(bo, path, "Amber", 2, 3)
    later = bo.post(
      "{path}/deals",
      `{"party":"Coral","we":{"question":2,"vote":"no"},"they":{"question":3,"vote":"aye"}}`,
    )
    expect accept(cy, path, later).status() == 200 and accept(ann, path, earlier).status() == 200
    expect bo.get("{path}/paper").text_at("bills.0.your_whip") == "aye"

    monday = call_sitting(tess, path, "monday")
    verdicts =
      List.filled_by(monday.int_at("promises.size"), at => monday.text_at("promises.{at}.verdict"))
    expect verdicts == ["kept", "kept", "broken", "kept"]
  })
}

test "an offer needs another party and today's questions, and a party has ten" with scenarios {
  with_server(() => {
    Class { path, ann, bo, .. } = busy_class()
    for party in ["Amber", "Dusk"] {
      expect offer(ann, path, party, 1, 2).text_at("error") == "no_such_party"
    }

    expect offer(ann, path, "Blue", 1, 5).status() == 409
      and offer(ann, path, "Blue", 5, 1).status() == 409
    for i in 0..10 {
      expect offer(ann, path, "Blue", 1 + i / 4, 1 + i % 4).status() == 201
    }

    expect refusal(offer(ann, path, "Blue", 3, 2)) == "409 already_offered"
    expect offer(ann, path, "Coral", 1, 2).text_at("error") == "too_many_offers"
    expect offer(bo, path, "Amber", 1, 4).status() == 201
  })
}

test "an offer can't be repeated by either party, until it's called off" with scenarios {
  with_server(() => {
    Class { path, ann, bo, .. } = two_party_class()
    first = offer(bo, path, "Amber", 2, 3)
    expect first.status() == 201
    expect refusal(offer(bo, path, "Amber", 2, 3)) == "409 already_offered"
    expect refusal(offer(ann, path, "Blue", 3, 2)) == "409 already_offered"
    expect offer(ann, path, "Blue", 2, 3).status() == 201

    expect ann.delete("{path}/deals/{first.text_at("id")}").status() == 204
    withdrawn = offer(bo, path, "Amber", 2, 3)
    expect bo.delete("{path}/deals/{withdrawn.text_at("id")}").status() == 204
    again = offer(bo, path, "Amber", 2, 3)
    expect again.status() == 201 and accept(ann, path, again).status() == 200
    expect refusal(offer(bo, path, "Amber", 2, 3)) == "409 already_offered"
  })
}

test "an offer that differs in any party, question or vote is another deal" with scenarios {
  with_server(() => {
    Class { path, ann, bo, cy, .. } = busy_class()
    expect offer(bo, path, "Amber", 2, 3).status() == 201
    terms = [2, 3].flat_map(question => Vote.all.map(vote => Term { question, vote }))
    var refused = List<Text>()
    for (leader, party) in [(bo, "Amber"), (ann, "Blue"), (bo, "Coral"), (cy, "Amber")] {
      for we in terms {
        for they in terms {
          reply = leader.post("{path}/deals", json.encode(Offer { party, we, they }))
          if reply.status() != 201 {
            expect refusal(reply) == "409 already_offered"
            refused.push("{leader.name}: {we.vote} {we.question}, {they.vote} {they.question}")
          } else {
            expect leader.delete("{path}/deals/{reply.text_at("id")}").status() == 204
          }
        }
      }
    }

    expect refused == ["bo: aye 2, aye 3", "ann: aye 3, aye 2"]
  })
}

test "a deal that's offered several times at once is saved once" with scenarios {
  with_server(() => {
    Class { path, ann, bo, .. } = two_party_class()
    replies = simulate(only: [], () => tasks.map_index(3, i => {
      if i == 0 { offer(ann, path, "Blue", 3, 2) } else { offer(bo, path, "Amber", 2, 3) }
    }))

    expect replies.map(reply => reply.status()).sorted() == [201, 409, 409]
    expect ann.get("{path}/deals").int_at("size") == 1
  })
}

test "different deals are judged separately, even where they share a promise" with scenarios {
  with_server(() => {
    Class { path, tess, ann, bo, .. } = two_party_class()
    for theirs in [3, 1] {
      expect accept(ann, path, offer(bo, path, "Amber", 2, theirs)).status() == 200
    }

    expect whip(bo, path, 2, "no").status() == 200
    expect call_sitting(tess, path, "monday").json_at("promises")
      == `[{"by":"Blue","to":"Amber","question":2,"vote":"aye","verdict":"broken"},`
        + `{"by":"Amber","to":"Blue","question":3,"vote":"aye","verdict":"kept"},`
        + `{"by":"Blue","to":"Amber","question":2,"vote":"aye","verdict":"broken"},`
        + `{"by":"Amber","to":"Blue","question":1,"vote":"aye","verdict":"kept"}]`
    standings = bo.get("{path}/standings")
    expect standings.text_at("parties.1.party") == "Blue"
    expect standings.int_at("parties.1.score.promises") == -60
  })
}

test "an offer that's withdrawn as it's accepted is one or the other" with scenarios {
  with_server(() => {
    Class { path, ann, bo, .. } = busy_class()
    offered = offer(ann, path, "Blue", 3, 2)
    statuses = simulate(only: [], () => tasks.map_index(2, i => {
      reply = if i == 0 {
        accept(bo, path, offered)
      } else {
        ann.delete("{path}/deals/{offered.text_at("id")}")
      }

      reply.status()
    }))

    left = ann.get("{path}/deals").int_at("size")
    expect (statuses == [200, 409] and left == 1) or (statuses == [404, 204] and left == 0)
  })
}

test "a bill that loses every clause gets no vote, and a promise about it lapses" with scenarios {
  with_server(() => {
    Class { path, tess, ann, bo, cy, .. } = open_class()
    buses = `{"title":"Buses","clauses":["free_buses"]}`
    expect ann.post("{path}/bills", buses).int_at("number") == 2
    expect amend(bo, path, :strike(:free_buses)).int_at("number") == 3
    expect accept(bo, path, offer(ann, path, "Blue", 3, 2)).status() == 200
    expect whip(cy, path, 3, "aye").status() == 200 and whip(bo, path, 2, "no").status() == 200

    monday = call_sitting(tess, path, "monday")
    expect results(monday, "bills.0.amendments") == ["carried 28 to 2"]
    expect monday.text_at("bills.0.result") == "emptied"
    expect json.parse(monday.json_at("bills.0")).root().get("tally") is none
    expect ann.get("{path}/votes/2").status() == 404
    expect promises_in(monday) == ["Amber Blue 3 aye kept", "Blue Amber 2 aye lapsed"]
    expect points(tess, path, "promises") == [0, 0, 0]
  })
}
