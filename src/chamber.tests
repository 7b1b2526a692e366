// Setting up a chamber, joining it and opening it.
import tasks
import server/scenarios { anonymous }
import ./classroom { Class, found_party, gather, refusal, remove_party, sign_up, with_server }

test "a chamber seats each person and each name once, up to 40 parties" {
  var chamber = Chamber { name: "9B", speaker: "tess", code: "" }
  chamber.add_party("ann", "Greens")
  expect chamber.add_party(each("ann", "tess"), "Reds") fails error.Error { status: 409, .. }
  expect chamber.add_party("bo", "GREENS") fails error.Error { status: 409, .. }
  for i in 1..40 { chamber.add_party("pupil {i}", "Party {i}") }
  expect chamber.add_party("bo", "Reds") fails error.Error { status: 409, .. }
  expect chamber.role_of("pupil 39") == :leader(39) and chamber.role_of("bo") is none
}

test "a teacher who has 20 chambers has to delete one before setting up another" with scenarios {
  with_server(() => {
    tess = sign_up("tess")
    for _ in 0..20 {
      expect tess.post("/chambers", `{"name":"9B"}`).status() == 201
    }

    refused = tess.post("/chambers", `{"name":"9B"}`)
    expect refusal(refused) == "409 conflict"
    expect refused.text_at("message") == "You have 20 chambers. Delete one first."

    expect tess.delete("/chambers/{tess.get("/chambers").text_at("0.id")}").status() == 204
    expect tess.post("/chambers", `{"name":"9B"}`).status() == 201
  })
}

test "visitors join with the code, which only the speaker is shown" with scenarios {
  with_server(() => {
    Class { path, code, tess, ann, .. } = gather()
    dee = sign_up("dee")
    expect dee.get(path).status() == 404 and dee.get("/chambers").int_at("size") == 0
    expect found_party(dee, "AAAAAAAAAA", "Dusk").status() == 404
    expect found_party(dee, code, "amber").text_at("error") == "name_taken"
    expect found_party(dee, code.lower_ascii(), "Dusk").text_at("your_party") == "Dusk"
    expect tess.get(path).json_at("parties") == `["Amber","Blue","Coral","Dusk"]`
    expect tess.get("/chambers").text_at("0.code") == code
    expect ann.get("/chambers").text_at("0.your_party") == "Amber"
    expect not ann.get(path).contains(code)
  })
}

test "a chamber keeps its name and its code when a party is founded" with scenarios {
  with_server(() => {
    tess = sign_up("tess")
    made = tess.post("/chambers", `{"name":"Class 9B"}`)
    code = made.text_at("code")
    expect found_party(sign_up("ann"), code, "Amber").text_at("name") == "Class 9B"
    shown = tess.get("/chambers/{made.text_at("id")}")
    expect shown.text_at("name") == "Class 9B" and shown.text_at("code") == code
  })
}

test "of two visitors who ask for one name at once, only one gets it" with scenarios {
  with_server(() => {
    code = gather().code
    (dee, eve) = (sign_up("dee"), sign_up("eve"))
    visitors = [dee, eve]
    statuses = simulate(
      only: [],
      () => tasks.map_index(2, i => found_party(visitors[i], code, "Dusk").status()),
    )
    expect statuses.sorted() == [201, 409]
  })
}

test "only the speaker removes a party, and its leader can't come back with the old code"
    with scenarios {
  with_server(() => {
    Class { path, code, tess, ann, bo, .. } = gather()
    expect remove_party(bo, path, "Amber").status() == 403 and bo.delete(path).status() == 403
    expect remove_party(tess, path, "Amber").json_at("parties") == `["Blue","Coral"]`
    expect ann.get(path).status() == 404 and found_party(ann, code, "Amber").status() == 404
    expect bo.get(path).text_at("your_party") == "Blue"
    expect tess.delete(path).status() == 204 and bo.get(path).status() == 404
  })
}

test "opening a chamber elects its members, and closes its doors" with scenarios {
  with_server(() => {
    Class { path, code, tess, ann, .. } = gather()
    dee = sign_up("dee")
    expect ann.get("{path}/members").text_at("error") == "not_open"
    expect ann.post("{path}/opening", `{}`).status() == 403
    expect tess.post("{path}/opening", `{"first_sitting":"2027-03-01T08:00:00Z"}`).status() == 400
    expect tess.post("{path}/opening", `{}`).text_at("next_sitting") == "2027-03-02T00:00:00.000Z"

    members = ann.get("{path}/members")
    expect 21 <= members.int_at("size") <= 33 and members.text_at("0.party") == "Amber"
    expect members.text_at("0.petitions.1.answer") == "ignored" and members.int_at("0.mood") < 0
    expect anonymous().get("/clauses").contains(members.text_at("0.petitions.1.clause"))

    expect tess.post("{path}/opening", `{}`).text_at("error") == "already_open"
    expect remove_party(tess, path, "Amber").text_at("error") == "already_open"
    expect found_party(dee, code, "Dusk").text_at("error") == "already_open"
  })
}

test "a chamber needs two parties to open" with scenarios {
  with_server(() => {
    Class { path, tess, .. } = gather()
    for party in ["Amber", "Blue"] { expect remove_party(tess, path, party).status() == 200 }
    expect tess.post("{path}/opening", `{}`).text_at("error") == "too_few_parties"
  })
}
