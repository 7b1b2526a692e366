// Withdrawing bills and amendments. These tests run the real server.
import server/scenarios { TestClient, kill, start }
import ./invitation { refusal }
import ./main {
  Class, accept, call_sitting, fresh_air, gather, offer, open_class, sign_up, whip, with_server,
}

// Ann, Bo and Cy lead Amber, Blue and Coral. Blue governs, and question 2 is Amber's bill.
fn class_with_bill() -> Class {
  class = open_class()
  expect class.tess.get("{class.path}/standings").text_at("government") == "Blue"
  expect class.ann.post("{class.path}/bills", fresh_air).int_at("number") == 2
  class
}

fn amend(leader: TestClient, path: Str, change: Change) -> scenarios.Reply {
  leader.post("{path}/amendments", json.encode(NewAmendment { bill: 2, change }))
}

fn numbers_at(reply: scenarios.Reply, list: Str) -> List<Int> {
  List.filled_by(reply.int_at("{list}.size"), at => reply.int_at("{list}.{at}.number"))
}

test "a withdrawn bill is gone for good, and is never put to a vote" with scenarios {
  with_server(() => {
    Class { path, tess, ann, bo, .. } = class_with_bill()
    expect ann.delete("{path}/questions/2").status() == 204
    expect ann.delete("{path}/questions/2").status() == 404
    expect ann.get("{path}/paper").json_at("bills") == "[]"
    expect whip(ann, path, 2, "aye").status() == 404
    expect ann.get("{path}/questions/2/forecast").status() == 404
    expect amend(bo, path, :strike(:free_buses)).status() == 404

    kill()
    start([])
    monday = call_sitting(tess, path, "monday")
    expect monday.json_at("bills") == "[]" and monday.json_at("laws") == "[]"
    expect ann.get("{path}/votes/2").status() == 404
    expect ann.get("{path}/paper").int_at("confidence.number") == 3
  })
}

test "withdrawing a bill frees its place, and the next one goes last" with scenarios {
  with_server(() => {
    Class { path, tess, ann, bo, .. } = class_with_bill()
    expect bo.post("{path}/bills", `{"title":"Play","clauses":["no_homework"]}`).status() == 201
    second = `{"title":"Second Thoughts","clauses":["park_and_ride"]}`
    expect refusal(ann.post("{path}/bills", second)) == "409 too_many_bills"
    expect ann.delete("{path}/questions/2").status() == 204
    again = ann.post("{path}/bills", second)
    expect again.status() == 201 and again.int_at("number") == 4
    expect numbers_at(call_sitting(tess, path, "monday"), "bills") == [3, 4]
  })
}

test "withdrawing an amendment frees its place, and another party may move it" with scenarios {
  with_server(() => {
    Class { path, tess, bo, cy, .. } = class_with_bill()
    expect amend(bo, path, :strike(:free_buses)).int_at("number") == 3
    expect amend(bo, path, :strike(:wind_farms)).int_at("number") == 4
    expect amend(bo, path, :add(:no_homework)).int_at("number") == 5
    expect refusal(amend(bo, path, :add(:youth_clubs))) == "409 too_many_amendments"
    expect bo.delete("{path}/questions/4").status() == 204
    expect amend(bo, path, :add(:youth_clubs)).int_at("number") == 6
    again = amend(cy, path, :strike(:wind_farms))
    expect again.status() == 201 and again.int_at("number") == 7
    expect numbers_at(call_sitting(tess, path, "monday"), "bills.0.amendments") == [3, 5, 6, 7]
  })
}

test "a rival's amendment holds a bill on the paper, and the mover's own doesn't" with scenarios {
  with_server(() => {
    Class { path, ann, bo, .. } = class_with_bill()
    expect amend(ann, path, :add(:no_homework)).int_at("number") == 3
    expect amend(bo, path, :strike(:wind_farms)).int_at("number") == 4
    tabled = ann.get("{path}/paper").body
    expect refusal(ann.delete("{path}/questions/2")) == "409 amendment_pending"
    expect refusal(ann.delete("{path}/questions/4")) == "403 speaker_only"
    expect refusal(bo.delete("{path}/questions/2")) == "403 speaker_only"
    expect ann.get("{path}/paper").body == tabled

    expect bo.delete("{path}/questions/4").status() == 204
    expect ann.delete("{path}/questions/2").status() == 204
    expect ann.get("{path}/paper").json_at("bills") == "[]"
    expect ann.delete("{path}/questions/3").status() == 404
  })
}

test "the speaker rules out a bill despite a rival's amendment" with scenarios {
  with_server(() => {
    Class { path, tess, bo, .. } = class_with_bill()
    expect amend(bo, path, :strike(:wind_farms)).int_at("number") == 3
    expect tess.delete("{path}/questions/2").status() == 204
    expect bo.get("{path}/paper").json_at("bills") == "[]"
    expect bo.delete("{path}/questions/3").status() == 404
  })
}

test "a withdrawal gets the first refusal that applies" with scenarios {
  with_server(() => {
    unopened = gather("other")
    expect refusal(unopened.ann.delete("{unopened.path}/questions/1")) == "409 not_in_session"

    Class { path, tess, ann, bo, .. } = class_with_bill()
    by_rival = bo.delete("{path}/questions/2")
    expect refusal(by_rival) == "403 speaker_only"
    expect by_rival.text_at("message") == "Only the speaker or the mover may do that."
    expect sign_up("dee").delete("{path}/questions/2").status() == 404
    for leader in [ann, bo] {
      expect refusal(leader.delete("{path}/questions/1")) == "409 always_held"
    }

    expect ann.delete("{path}/questions/99").status() == 404
    for today in ["monday", "tuesday", "wednesday", "thursday"] {
      expect call_sitting(tess, path, today).status() == 201
      expect ann.delete("{path}/questions/2").status() == 404
    }

    expect call_sitting(tess, path, "friday").status() == 201
    expect refusal(ann.delete("{path}/questions/2")) == "409 not_in_session"
  })
}

test "a withdrawal ends the open offers about that question" with scenarios {
  with_server(() => {
    Class { path, ann, bo, .. } = class_with_bill()
    offered = offer(ann, path, "Blue", 1, 2)
    expect ann.delete("{path}/questions/2").status() == 204
    for leader in [ann, bo] { expect leader.get("{path}/deals").body == "[]" }
    expect accept(bo, path, offered).status() == 404
  })
}

test "an accepted deal outlasts a withdrawal, and its other promise is still judged"
    with scenarios {
  with_server(() => {
    Class { path, tess, ann, bo, cy, .. } = class_with_bill()
    partner = if each(true, false) { ann } else { cy }
    struck = accept(bo, path, offer(partner, path, "Blue", 1, 2))
    expect ann.delete("{path}/questions/2").status() == 204
    expect bo.get("{path}/deals").body == "[{struck.body}]"

    verdict = each("kept", "broken")
    if verdict == "broken" { expect whip(partner, path, 1, "no").status() == 200 }
    monday = call_sitting(tess, path, "monday")
    expect monday.int_at("promises.size") == 2 and monday.text_at("promises.0.verdict") == verdict
    expect monday.text_at("promises.1.verdict") == "lapsed"
  })
}
