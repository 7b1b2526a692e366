// Withdrawing bills and amendments, and ruling them out. These tests run the real server.
import tasks
import server/scenarios { Reply, kill, start, stored_rows }
import ./classroom {
  Class, accept, amend, busy_class, call_sitting, class_with_bill, fresh_air, gather, offer, points,
  promises_in, refusal, results, sign_up, whip, with_server,
}

fn numbers_at(reply: Reply, list: Str) -> List<Int> {
  List.filled_by(reply.int_at("{list}.size"), at => reply.int_at("{list}.{at}.number"))
}

test "a withdrawn bill is gone for good, and is never put to a vote" with scenarios {
  with_server(() => {
    Class { path, tess, ann, bo, .. } = class_with_bill()
    expect ann.delete("{path}/questions/2").status() == 204
    expect ann.delete("{path}/questions/2").status() == 404
    expect ann.get("{path}/paper").json_at("bills") == "[]"
    expect whip(ann, path, 2, "aye").status() == 404
    expect ann.get("{path}/questions/2/forecast").status() == 404
    expect amend(bo, path, :strike(:free_buses)).status() == 404

    kill()
    start([])
    monday = call_sitting(tess, path, "monday")
    expect monday.json_at("bills") == "[]" and monday.json_at("laws") == "[]"
    expect ann.get("{path}/votes/2").status() == 404
    expect ann.get("{path}/paper").int_at("confidence.number") == 3
  })
}

test "withdrawing a bill frees its place, and the next one goes last" with scenarios {
  with_server(() => {
    Class { path, tess, ann, bo, .. } = class_with_bill()
    expect bo.post("{path}/bills", `{"title":"Play","clauses":["no_homework"]}`).status() == 201
    second = `{"title":"Second Thoughts","clauses":["park_and_ride"]}`
    expect refusal(ann.post("{path}/bills", second)) == "409 too_many_bills"
    expect ann.delete("{path}/questions/2").status() == 204
    again = ann.post("{path}/bills", second)
    expect again.status() == 201 and again.int_at("number") == 4
    expect numbers_at(call_sitting(tess, path, "monday"), "bills") == [3, 4]
  })
}

test "withdrawing an amendment frees its place, and another party may move it" with scenarios {
  with_server(() => {
    Class { path, tess, bo, cy, .. } = class_with_bill()
    expect amend(bo, path, :strike(:free_buses)).int_at("number") == 3
    expect amend(bo, path, :strike(:wind_farms)).int_at("number") == 4
    expect amend(bo, path, :add(:no_homework)).int_at("number") == 5
    expect refusal(amend(bo, path, :add(:youth_clubs))) == "409 too_many_amendments"
    expect bo.delete("{path}/questions/4").status() == 204
    expect amend(bo, path, :add(:youth_clubs)).int_at("number") == 6
    again = amend(cy, path, :strike(:wind_farms))
    expect again.status() == 201 and again.int_at("number") == 7
    expect numbers_at(call_sitting(tess, path, "monday"), "bills.0.amendments") == [3, 5, 6, 7]
  })
}

test "a rival's amendment holds a bill on the paper, and the mover's own doesn't" with scenarios {
  with_server(() => {
    Class { path, ann, bo, .. } = class_with_bill()
    expect amend(ann, path, :add(:no_homework)).int_at("number") == 3
    expect amend(bo, path, :strike(:wind_farms)).int_at("number") == 4
    tabled = ann.get("{path}/paper").body
    expect refusal(ann.delete("{path}/questions/2")) == "409 amendment_pending"
    expect refusal(ann.delete("{path}/questions/4")) == "403 speaker_only"
    expect refusal(bo.delete("{path}/questions/2")) == "403 speaker_only"
    expect ann.get("{path}/paper").body == tabled

    expect bo.delete("{path}/questions/4").status() == 204
    expect ann.delete("{path}/questions/2").status() == 204
    expect ann.get("{path}/paper").json_at("bills") == "[]"
    expect ann.delete("{path}/questions/3").status() == 404
  })
}

test "the speaker rules out a bill despite a rival's amendment" with scenarios {
  with_server(() => {
    Class { path, tess, bo, .. } = class_with_bill()
    expect amend(bo, path, :strike(:wind_farms)).int_at("number") == 3
    expect tess.delete("{path}/questions/2").status() == 204
    expect bo.get("{path}/paper").json_at("bills") == "[]"
    expect bo.delete("{path}/questions/3").status() == 404
  })
}

test "a withdrawal gets the first refusal that applies" with scenarios {
  with_server(() => {
    unopened = gather("other")
    expect refusal(unopened.ann.delete("{unopened.path}/questions/1")) == "409 not_in_session"

    Class { path, tess, ann, bo, .. } = class_with_bill()
    dee = sign_up("dee")
    by_rival = bo.delete("{path}/questions/2")
    expect refusal(by_rival) == "403 speaker_only"
    expect by_rival.text_at("message") == "Only the speaker or the mover may do that."
    expect dee.delete("{path}/questions/2").status() == 404
    for leader in [ann, bo] {
      expect refusal(leader.delete("{path}/questions/1")) == "409 always_held"
    }

    expect ann.delete("{path}/questions/99").status() == 404
    for today in ["monday", "tuesday", "wednesday", "thursday"] {
      expect call_sitting(tess, path, today).status() == 201
      expect ann.delete("{path}/questions/2").status() == 404
    }

    expect call_sitting(tess, path, "friday").status() == 201
    expect refusal(ann.delete("{path}/questions/2")) == "409 not_in_session"
  })
}

test "a withdrawal ends the open offers about that question" with scenarios {
  with_server(() => {
    Class { path, ann, bo, .. } = class_with_bill()
    offered = offer(ann, path, "Blue", 1, 2)
    expect ann.delete("{path}/questions/2").status() == 204
    for leader in [ann, bo] { expect leader.get("{path}/deals").body == "[]" }
    expect accept(bo, path, offered).status() == 404
  })
}

test "an accepted deal outlasts a withdrawal, and its other promise is still judged"
    with scenarios {
  with_server(() => {
    Class { path, tess, ann, bo, cy, .. } = class_with_bill()
    partner = if each(true, false) { ann } else { cy }
    struck = accept(bo, path, offer(partner, path, "Blue", 1, 2))
    expect ann.delete("{path}/questions/2").status() == 204
    expect bo.get("{path}/deals").body == "[{struck.body}]"

    verdict = each("kept", "broken")
    if verdict == "broken" { expect whip(partner, path, 1, "no").status() == 200 }
    monday = call_sitting(tess, path, "monday")
    expect monday.int_at("promises.size") == 2 and monday.text_at("promises.0.verdict") == verdict
    expect monday.text_at("promises.1.verdict") == "lapsed"
  })
}

test "a deal that outlasts a withdrawal counts toward the day's ten, and an offer that went doesn't"
    with scenarios {
  with_server(() => {
    Class { path, ann, bo, cy, .. } = class_with_bill()
    expect accept(cy, path, offer(bo, path, "Coral", 1, 2)).status() == 200
    expect offer(bo, path, "Coral", 1, 2, we: "no").status() == 201
    expect ann.delete("{path}/questions/2").status() == 204

    votes = ["aye", "no", "abstain"]
    for we in votes {
      for they in votes {
        expect offer(bo, path, "Coral", 1, 1, we, they).status() == 201
      }
    }

    expect refusal(offer(bo, path, "Amber", 1, 1)) == "409 too_many_offers"
  })
}

test "a deal that outlasts a withdrawal ends with a ruling on its other question, and no other"
    with scenarios {
  with_server(() => {
    Class { path, tess, ann, bo, cy, .. } = class_with_bill()
    expect amend(ann, path, :add(:no_homework)).int_at("number") == 3
    expect bo.post("{path}/bills", fresh_air).int_at("number") == 4
    expect cy.post("{path}/bills", fresh_air).int_at("number") == 5
    struck = accept(cy, path, offer(bo, path, "Coral", 3, 4))
    expect ann.delete("{path}/questions/{each(2, 3)}").status() == 204
    expect tess.delete("{path}/questions/5").status() == 204
    expect cy.get("{path}/deals").body == "[{struck.body}]"
    expect tess.delete("{path}/questions/4").status() == 204
    expect cy.get("{path}/deals").body == "[]"
  })
}

// Amber has promised an aye on its own amendment, 3, for Blue's aye on the bill.
fn class_with_deal() -> Class {
  class = class_with_bill()
  expect amend(class.ann, class.path, :add(:no_homework)).int_at("number") == 3
  expect accept(class.bo, class.path, offer(class.ann, class.path, "Blue", 3, 2)).status() == 200
  class
}

test "a mover who withdraws a question breaks their promise about it, and pays that night"
    with scenarios {
  with_server(() => {
    Class { path, tess, ann, bo, .. } = class_with_deal()
    pages = ["standings", "members", "deals"]
    (morning, members) = (pages.map(page => bo.get("{path}/{page}").body), bo.get("{path}/members"))
    expect ann.delete("{path}/questions/3").status() == 204
    expect pages.map(page => bo.get("{path}/{page}").body) == morning
    expect whip(bo, path, 2, "no").status() == 200

    kill()
    start([])
    monday = call_sitting(tess, path, "monday")
    expect results(monday) == ["defeated 12 to 13"]
    expect promises_in(monday) == ["Amber Blue 3 aye broken", "Blue Amber 2 aye broken"]
    expect points(tess, path, "total") == [-102, -99, -77]
    shaken = bo.get("{path}/members")
    for seat in 0..members.int_at("size") {
      lost = if members.text_at("{seat}.party") == "Coral" { 0 } else { 3 }
      expect shaken.int_at("{seat}.loyalty") == members.int_at("{seat}.loyalty") - lost
    }
  })
}

test "a ruling ends a deal, even one that its mover has broken" with scenarios {
  with_server(() => {
    Class { path, tess, ann, .. } = class_with_deal()
    expect ann.delete("{path}/questions/3").status() == 204
    expect tess.delete("{path}/questions/2").status() == 204
    expect promises_in(call_sitting(tess, path, "monday")).is_empty()
    expect points(tess, path, "promises") == [0, 0, 0]
  })
}

test "a mover breaks their promise about an amendment that goes with their bill" with scenarios {
  with_server(() => {
    Class { path, tess, ann, .. } = class_with_deal()
    expect ann.delete("{path}/questions/2").status() == 204
    expect promises_in(call_sitting(tess, path, "monday"))
      == ["Amber Blue 3 aye broken", "Blue Amber 2 aye lapsed"]
  })
}

test "a mover who has promised to oppose their bill breaks that by tabling it afresh"
    with scenarios {
  with_server(() => {
    Class { path, tess, ann, bo, .. } = class_with_bill()
    expect bo.post("{path}/bills", `{"title":"Play","clauses":["no_homework"]}`).status() == 201
    expect accept(bo, path, offer(ann, path, "Blue", 2, 3, we: "no", they: "no")).status() == 200
    expect ann.delete("{path}/questions/2").status() == 204
    expect ann.post("{path}/bills", fresh_air).int_at("number") == 4
    expect whip(bo, path, 3, "aye").status() == 200

    monday = call_sitting(tess, path, "monday")
    expect results(monday) == ["carried 11 to 6", "carried 12 to 7"]
    expect promises_in(monday) == ["Amber Blue 2 no broken", "Blue Amber 3 no broken"]
    expect points(tess, path, "total") == [-88, -57, -91]
  })
}

test "a mover's withdrawal breaks no rival's promise, and no open offer" with scenarios {
  with_server(() => {
    Class { path, tess, ann, bo, cy, .. } = class_with_bill()
    expect accept(bo, path, offer(ann, path, "Blue", 1, 2)).status() == 200
    expect accept(bo, path, offer(cy, path, "Blue", 1, 2, they: "no")).status() == 200
    expect offer(ann, path, "Coral", 2, 2).status() == 201
    expect ann.delete("{path}/questions/2").status() == 204

    expect promises_in(call_sitting(tess, path, "monday")) == [
      "Amber Blue 1 aye kept",
      "Blue Amber 2 aye lapsed",
      "Coral Blue 1 aye kept",
      "Blue Coral 2 no lapsed",
    ]
    expect points(tess, path, "promises") == [0, 0, 0]
  })
}

test "a withdrawal leaves just the whips and offers that are about other questions" with scenarios {
  with_server(() => {
    Class { path, ann, bo, cy, .. } = class_with_bill()
    expect amend(ann, path, :add(:no_homework)).int_at("number") == 3
    expect cy.post("{path}/bills", fresh_air).int_at("number") == 4
    for question in 2..=4 {
      expect whip(bo, path, question, "no").status() == 200
      expect offer(bo, path, "Coral", question, 1).status() == 201
    }

    expect ann.delete("{path}/questions/2").status() == 204
    expect stored_rows("whips").size == 1
    expect bo.get("{path}/paper").text_at("bills.0.your_whip") == "no"
    left = bo.get("{path}/deals")
    expect left.int_at("size") == 1 and left.int_at("0.we.question") == 4
  })
}

test "a bill that's withdrawn as a rival amends it is one or the other" with scenarios {
  with_server(() => {
    Class { path, ann, bo, .. } = class_with_bill()
    statuses = simulate(only: [], () => tasks.map_index(2, i => match i {
      0 => ann.delete("{path}/questions/2").status()
      else => amend(bo, path, :strike(:wind_farms)).status()
    }))

    is_amended = ann.get("{path}/paper").contains("strike")
    expect statuses == if is_amended { [409, 201] } else { [204, 404] }
  })
}

test "an acceptance that races a withdrawal either stands or is refused" with scenarios {
  with_server(() => {
    Class { path, ann, bo, .. } = class_with_bill()
    offered = offer(ann, path, "Blue", 1, 2)
    statuses = simulate(only: [], () => tasks.map_index(2, i => match i {
      0 => ann.delete("{path}/questions/2").status()
      else => accept(bo, path, offered).status()
    }))

    is_struck = bo.get("{path}/deals").int_at("size") == 1
    expect statuses == [204, if is_struck { 200 } else { 404 }]
  })
}

test "in a race with an acceptance and the sitting, a mover breaks just a promise that they withdrew"
    with scenarios {
  with_server(() => {
    Class { path, tess, ann, bo, .. } = class_with_bill()
    offered = offer(ann, path, "Blue", 2, 2)
    statuses = simulate(only: [], () => tasks.map_index(3, i => match i {
      0 => accept(bo, path, offered).status()
      1 => ann.delete("{path}/questions/2").status()
      else => call_sitting(tess, path, "monday").status()
    }))

    expected: List<Text> = match statuses {
      [200, 204, 201] => ["Amber Blue 2 aye broken", "Blue Amber 2 aye lapsed"]
      [200, 404, 201] => ["Amber Blue 2 aye kept", "Blue Amber 2 aye kept"]
      [404, 204 | 404, 201] => []
      else => panic("no order of the three gives {statuses}")
    }

    expect promises_in(ann.get("{path}/sittings/monday")) == expected
  })
}

test "a withdrawal that races the sitting either stops the vote or is refused" with scenarios {
  with_server(() => {
    Class { path, tess, ann, .. } = class_with_bill()
    statuses = simulate(only: [], () => tasks.map_index(2, i => match i {
      0 => ann.delete("{path}/questions/2").status()
      else => call_sitting(tess, path, "monday").status()
    }))

    was_put = ann.get("{path}/votes/2").status() == 200
    expect statuses == [if was_put { 404 } else { 204 }, 201]
  })
}

test "a ruling ends the deals about that question" with scenarios {
  with_server(() => {
    Class { path, tess, ann, bo, .. } = busy_class()
    for question in [3, 4] {
      expect accept(bo, path, offer(ann, path, "Blue", question, 2)).status() == 200
    }

    expect tess.delete("{path}/questions/3").status() == 204
    left = ann.get("{path}/deals")
    expect left.int_at("size") == 1 and left.int_at("0.we.question") == 4
  })
}
