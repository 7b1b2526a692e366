// Withdrawing bills and amendments. These tests run the real server.
import tasks
import server/scenarios { TestClient, kill, start, stored_rows }
import ./classroom {
  Class, accept, call_sitting, fresh_air, gather, offer, open_class, refusal, sign_up, whip,
  with_server,
}
import ./deal_routes { Offer, Term }
import ./division { Vote }

// Ann, Bo and Cy lead Amber, Blue and Coral. Blue governs, and question 2 is Amber's bill.
fn class_with_bill() -> Class {
  class = open_class()
  expect class.tess.get("{class.path}/standings").text_at("government") == "Blue"
  expect class.ann.post("{class.path}/bills", fresh_air).int_at("number") == 2
  class
}

fn amend(leader: TestClient, path: Str, change: Change) -> scenarios.Reply {
  leader.post("{path}/amendments", json.encode(NewAmendment { bill: 2, change }))
}

fn numbers_at(reply: scenarios.Reply, list: Str) -> List<Int> {
  List.filled_by(reply.int_at("{list}.size"), at => reply.int_at("{list}.{at}.number"))
}

test "a withdrawn bill is gone for good, and is never put to a vote" with scenarios {
  with_server(() => {
    Class { path, tess, ann, bo, .. } = class_with_bill()
    expect ann.delete("{path}/questions/2").status() == 204
    expect ann.delete("{path}/questions/2").status() == 404
    expect ann.get("{path}/paper").json_at("bills") == "[]"
    expect whip(ann, path, 2, "aye").status() == 404
    expect ann.get("{path}/questions/2/forecast").status() == 404
    expect amend(bo, path, :strike(:free_buses)).status() == 404

    kill()
    start([])
    monday = call_sitting(tess, path, "monday")
    expect monday.json_at("bills") == "[]" and monday.json_at("laws") == "[]"
    expect ann.get("{path}/votes/2").status() == 404
    expect ann.get("{path}/paper").int_at("confidence.number") == 3
  })
}

test "withdrawing a bill frees its place, and the next one goes last" with scenarios {
  with_server(() => {
    Class { path, tess, ann, bo, .. } = class_with_bill()
    expect bo.post("{path}/bills", `{"title":"Play","clauses":["no_homework"]}`).status() == 201
    second = `{"title":"Second Thoughts","clauses":["park_and_ride"]}`
    expect refusal(ann.post("{path}/bills", second)) == "409 too_many_bills"
    expect ann.delete("{path}/questions/2").status() == 204
    again = ann.post("{path}/bills", second)
    expect again.status() == 201 and again.int_at("number") == 4
    expect numbers_at(call_sitting(tess, path, "monday"), "bills") == [3, 4]
  })
}

test "withdrawing an amendment frees its place, and another party may move it" with scenarios {
  with_server(() => {
    Class { path, tess, bo, cy, .. } = class_with_bill()
    expect amend(bo, path, :strike(:free_buses)).int_at("number") == 3
    expect amend(bo, path, :strike(:wind_farms)).int_at("number") == 4
    expect amend(bo, path, :add(:no_homework)).int_at("number") == 5
    expect refusal(amend(bo, path, :add(:youth_clubs))) == "409 too_many_amendments"
    expect bo.delete("{path}/questions/4").status() == 204
    expect amend(bo, path, :add(:youth_clubs)).int_at("number") == 6
    again = amend(cy, path, :strike(:wind_farms))
    expect again.status() == 201 and again.int_at("number") == 7
    expect numbers_at(call_sitting(tess, path, "monday"), "bills.0.amendments") == [3, 5, 6, 7]
  })
}

test "a rival's amendment holds a bill on the paper, and the mover's own doesn't" with scenarios {
  with_server(() => {
    Class { path, ann, bo, .. } = class_with_bill()
    expect amend(ann, path, :add(:no_homework)).int_at("number") == 3
    expect amend(bo, path, :strike(:wind_farms)).int_at("number") == 4
    tabled = ann.get("{path}/paper").body
    expect refusal(ann.delete("{path}/questions/2")) == "409 amendment_pending"
    expect refusal(ann.delete("{path}/questions/4")) == "403 speaker_only"
    expect refusal(bo.delete("{path}/questions/2")) == "403 speaker_only"
    expect ann.get("{path}/paper").body == tabled

    expect bo.delete("{path}/questions/4").status() == 204
    expect ann.delete("{path}/questions/2").status() == 204
    expect ann.get("{path}/paper").json_at("bills") == "[]"
    expect ann.delete("{path}/questions/3").status() == 404
  })
}

test "the speaker rules out a bill despite a rival's amendment" with scenarios {
  with_server(() => {
    Class { path, tess, bo, .. } = class_with_bill()
    expect amend(bo, path, :strike(:wind_farms)).int_at("number") == 3
    expect tess.delete("{path}/questions/2").status() == 204
    expect bo.get("{path}/paper").json_at("bills") == "[]"
    expect bo.delete("{path}/questions/3").status() == 404
  })
}

test "a withdrawal gets the first refusal that applies" with scenarios {
  with_server(() => {
    unopened = gather("other")
    expect refusal(unopened.ann.delete("{unopened.path}/questions/1")) == "409 not_in_session"

    Class { path, tess, ann, bo, .. } = class_with_bill()
    by_rival = bo.delete("{path}/questions/2")
    expect refusal(by_rival) == "403 speaker_only"
    expect by_rival.text_at("message") == "Only the speaker or the mover may do that."
    expect sign_up("dee").delete("{path}/questions/2").status() == 404
    for leader in [ann, bo] {
      expect refusal(leader.delete("{path}/questions/1")) == "409 always_held"
    }

    expect ann.delete("{path}/questions/99").status() == 404
    for today in ["monday", "tuesday", "wednesday", "thursday"] {
      expect call_sitting(tess, path, today).status() == 201
      expect ann.delete("{path}/questions/2").status() == 404
    }

    expect call_sitting(tess, path, "friday").status() == 201
    expect refusal(ann.delete("{path}/questions/2")) == "409 not_in_session"
  })
}

test "a withdrawal ends the open offers about that question" with scenarios {
  with_server(() => {
    Class { path, ann, bo, .. } = class_with_bill()
    offered = offer(ann, path, "Blue", 1, 2)
    expect ann.delete("{path}/questions/2").status() == 204
    for leader in [ann, bo] { expect leader.get("{path}/deals").body == "[]" }
    expect accept(bo, path, offered).status() == 404
  })
}

test "an accepted deal outlasts a withdrawal, and its other promise is still judged"
    with scenarios {
  with_server(() => {
    Class { path, tess, ann, bo, cy, .. } = class_with_bill()
    partner = if each(true, false) { ann } else { cy }
    struck = accept(bo, path, offer(partner, path, "Blue", 1, 2))
    expect ann.delete("{path}/questions/2").status() == 204
    expect bo.get("{path}/deals").body == "[{struck.body}]"

    verdict = each("kept", "broken")
    if verdict == "broken" { expect whip(partner, path, 1, "no").status() == 200 }
    monday = call_sitting(tess, path, "monday")
    expect monday.int_at("promises.size") == 2 and monday.text_at("promises.0.verdict") == verdict
    expect monday.text_at("promises.1.verdict") == "lapsed"
  })
}

test "a deal that outlasts a withdrawal ends with a ruling on its other question, and no other"
    with scenarios {
  with_server(() => {
    Class { path, tess, ann, bo, cy, .. } = class_with_bill()
    expect amend(ann, path, :add(:no_homework)).int_at("number") == 3
    expect bo.post("{path}/bills", fresh_air).int_at("number") == 4
    expect cy.post("{path}/bills", fresh_air).int_at("number") == 5
    struck = accept(cy, path, offer(bo, path, "Coral", 3, 4))
    expect ann.delete("{path}/questions/{each(2, 3)}").status() == 204
    expect tess.delete("{path}/questions/5").status() == 204
    expect cy.get("{path}/deals").body == "[{struck.body}]"
    expect tess.delete("{path}/questions/4").status() == 204
    expect cy.get("{path}/deals").body == "[]"
  })
}

fn offer_votes(
  leader: TestClient,
  path: Str,
  party: Str,
  we: (Vote, Int),
  they: (Vote, Int),
) -> scenarios.Reply {
  terms = Offer {
    party,
    we: Term { vote: we.0, question: we.1 },
    they: Term { vote: they.0, question: they.1 },
  }

  leader.post("{path}/deals", json.encode(terms))
}

// Each is such as "Amber 3 broken".
fn verdicts(night: scenarios.Reply) -> List<Text> {
  List.filled_by(night.int_at("promises.size"), at => {
    row = "promises.{at}"
    "{night.text_at("{row}.by")} {night.int_at("{row}.question")} {night.text_at("{row}.verdict")}"
  })
}

// Each is such as "carried 11 to 6".
fn results(night: scenarios.Reply) -> List<Text> {
  List.filled_by(night.int_at("bills.size"), at => {
    (ayes, noes) = (night.int_at("bills.{at}.tally.ayes"), night.int_at("bills.{at}.tally.noes"))
    "{night.text_at("bills.{at}.result")} {ayes} to {noes}"
  })
}

// Each is such as "Coral -77", for that part of the score.
fn scores(viewer: TestClient, path: Str, part: Str) -> List<Text> {
  standings = viewer.get("{path}/standings")
  List.filled_by(standings.int_at("parties.size"), at => {
    "{standings.text_at("parties.{at}.party")} {standings.int_at("parties.{at}.score.{part}")}"
  })
}

// Amber has promised an aye on its own amendment, 3, for Blue's aye on the bill.
fn class_with_deal() -> Class {
  class = class_with_bill()
  expect amend(class.ann, class.path, :add(:no_homework)).int_at("number") == 3
  expect accept(class.bo, class.path, offer(class.ann, class.path, "Blue", 3, 2)).status() == 200
  class
}

test "a mover who withdraws a question breaks their promise about it, and pays that night"
    with scenarios {
  with_server(() => {
    Class { path, tess, ann, bo, .. } = class_with_deal()
    pages = ["standings", "members", "deals"]
    (morning, members) = (pages.map(page => bo.get("{path}/{page}").body), bo.get("{path}/members"))
    expect ann.delete("{path}/questions/3").status() == 204
    expect pages.map(page => bo.get("{path}/{page}").body) == morning
    expect whip(bo, path, 2, "no").status() == 200

    kill()
    start([])
    monday = call_sitting(tess, path, "monday")
    expect results(monday) == ["defeated 12 to 13"]
    expect verdicts(monday) == ["Amber 3 broken", "Blue 2 broken"]
    expect scores(tess, path, "total") == ["Coral -77", "Blue -99", "Amber -102"]
    shaken = bo.get("{path}/members")
    for seat in 0..members.int_at("size") {
      lost = if members.text_at("{seat}.party") == "Coral" { 0 } else { 3 }
      expect shaken.int_at("{seat}.loyalty") == members.int_at("{seat}.loyalty") - lost
    }
  })
}

test "a ruling ends a deal, even one that its mover has broken" with scenarios {
  with_server(() => {
    Class { path, tess, ann, .. } = class_with_deal()
    expect ann.delete("{path}/questions/3").status() == 204
    expect tess.delete("{path}/questions/2").status() == 204
    expect verdicts(call_sitting(tess, path, "monday")).is_empty()
    expect scores(tess, path, "promises").sorted() == ["Amber 0", "Blue 0", "Coral 0"]
  })
}

test "a mover breaks their promise about an amendment that goes with their bill" with scenarios {
  with_server(() => {
    Class { path, tess, ann, .. } = class_with_deal()
    expect ann.delete("{path}/questions/2").status() == 204
    expect verdicts(call_sitting(tess, path, "monday")) == ["Amber 3 broken", "Blue 2 lapsed"]
  })
}

test "a mover can't escape a promise to oppose their bill by tabling it afresh" with scenarios {
  with_server(() => {
    Class { path, tess, ann, bo, .. } = class_with_bill()
    expect bo.post("{path}/bills", `{"title":"Play","clauses":["no_homework"]}`).status() == 201
    expect accept(bo, path, offer_votes(ann, path, "Blue", (:no, 2), (:no, 3))).status() == 200
    expect ann.delete("{path}/questions/2").status() == 204
    expect ann.post("{path}/bills", fresh_air).int_at("number") == 4
    expect whip(bo, path, 3, "aye").status() == 200

    monday = call_sitting(tess, path, "monday")
    expect results(monday) == ["carried 11 to 6", "carried 12 to 7"]
    expect verdicts(monday) == ["Amber 2 broken", "Blue 3 broken"]
    expect scores(tess, path, "total") == ["Blue -57", "Amber -88", "Coral -91"]
  })
}

test "a mover's withdrawal breaks no rival's promise, and no open offer" with scenarios {
  with_server(() => {
    Class { path, tess, ann, bo, cy, .. } = class_with_bill()
    expect accept(bo, path, offer(ann, path, "Blue", 1, 2)).status() == 200
    expect accept(bo, path, offer_votes(cy, path, "Blue", (:aye, 1), (:no, 2))).status() == 200
    expect offer(ann, path, "Coral", 2, 2).status() == 201
    expect ann.delete("{path}/questions/2").status() == 204

    expect verdicts(call_sitting(tess, path, "monday"))
      == ["Amber 1 kept", "Blue 2 lapsed", "Coral 1 kept", "Blue 2 lapsed"]
    expect scores(tess, path, "promises").sorted() == ["Amber 0", "Blue 0", "Coral 0"]
  })
}

test "a withdrawal leaves just the whips and offers that are about other questions" with scenarios {
  with_server(() => {
    Class { path, ann, bo, cy, .. } = class_with_bill()
    expect amend(ann, path, :add(:no_homework)).int_at("number") == 3
    expect cy.post("{path}/bills", fresh_air).int_at("number") == 4
    for question in 2..=4 {
      expect whip(bo, path, question, "no").status() == 200
      expect offer(bo, path, "Coral", question, 1).status() == 201
    }

    expect ann.delete("{path}/questions/2").status() == 204
    expect stored_rows("whips").size == 1
    expect bo.get("{path}/paper").text_at("bills.0.your_whip") == "no"
    left = bo.get("{path}/deals")
    expect left.int_at("size") == 1 and left.int_at("0.we.question") == 4
  })
}

test "a bill that's withdrawn as a rival amends it is one or the other" with scenarios {
  with_server(() => {
    Class { path, ann, bo, .. } = class_with_bill()
    statuses = simulate(only: [], () => tasks.map_index(2, i => match i {
      0 => ann.delete("{path}/questions/2").status()
      else => amend(bo, path, :strike(:wind_farms)).status()
    }))

    is_amended = ann.get("{path}/paper").contains("strike")
    expect statuses == if is_amended { [409, 201] } else { [204, 404] }
  })
}

test "an acceptance that races a withdrawal either stands or is refused" with scenarios {
  with_server(() => {
    Class { path, ann, bo, .. } = class_with_bill()
    offered = offer(ann, path, "Blue", 1, 2)
    statuses = simulate(only: [], () => tasks.map_index(2, i => match i {
      0 => ann.delete("{path}/questions/2").status()
      else => accept(bo, path, offered).status()
    }))

    is_struck = bo.get("{path}/deals").int_at("size") == 1
    expect statuses == [204, if is_struck { 200 } else { 404 }]
  })
}

test "in a race with an acceptance and the sitting, a mover breaks just a promise that they withdrew"
    with scenarios {
  with_server(() => {
    Class { path, tess, ann, bo, .. } = class_with_bill()
    offered = offer(ann, path, "Blue", 2, 2)
    statuses = simulate(only: [], () => tasks.map_index(3, i => match i {
      0 => accept(bo, path, offered).status()
      1 => ann.delete("{path}/questions/2").status()
      else => call_sitting(tess, path, "monday").status()
    }))

    expected: List<Text> = match statuses {
      [200, 204, 201] => ["Amber 2 broken", "Blue 2 lapsed"]
      [200, 404, 201] => ["Amber 2 kept", "Blue 2 kept"]
      [404, 204 | 404, 201] => []
      else => panic("no order of the three gives {statuses}")
    }

    expect verdicts(ann.get("{path}/sittings/monday")) == expected
  })
}

test "a withdrawal that races the sitting either stops the vote or is refused" with scenarios {
  with_server(() => {
    Class { path, tess, ann, .. } = class_with_bill()
    statuses = simulate(only: [], () => tasks.map_index(2, i => match i {
      0 => ann.delete("{path}/questions/2").status()
      else => call_sitting(tess, path, "monday").status()
    }))

    was_put = ann.get("{path}/votes/2").status() == 200
    expect statuses == [if was_put { 404 } else { 204 }, 201]
  })
}
