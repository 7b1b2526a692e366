// Requests that have an Idempotency-Key. These tests run the real server.
import server/scenarios { Reply, kill, start, stored_rows, wait }
import ./classroom {
  Class, accept, call_sitting, class_with_bill, fresh_air, invite, offer, open_class, refusal,
  sign_up, take_up, turn_down, under_key, whip, with_server,
}

const add_clause = `{"bill":2,"change":{"add":"no_homework"}}`

// Whatever a leader can do again and again. The last four are taken back each time.
type Move = whip | acceptance | invitation_acceptance | bill | amendment | offer | invitation

// Amber makes the move. `offered` and `invited` are from Blue.
fn make_move(class: Class, move: Move, key: Str, offered: Reply, invited: Reply) {
  (path, doer, undoer) = (class.path, under_key(class.ann, key), under_key(class.ann, "undo-{key}"))
  made = match move {
    :whip => whip(doer, path, 1, "aye")
    :acceptance => accept(doer, path, offered)
    :invitation_acceptance => take_up(doer, path, invited)
    :bill => doer.post("{path}/bills", fresh_air)
    :amendment => doer.post("{path}/amendments", add_clause)
    :offer => offer(doer, path, "Coral", 1, 1)
    :invitation => invite(doer, path, "Coral")
  }

  expect made.status() is 200 | 201 | 429
  if made.status() != 201 { return }

  undone = match move {
    :offer => undoer.delete("{path}/deals/{made.text_at("id")}")
    :invitation => turn_down(undoer, path, made)
    else => undoer.delete("{path}/questions/{made.int_at("number")}")
  }

  expect undone.status() is 204 | 429
}

test "whichever move a leader repeats, what's stored stops growing" with scenarios {
  with_server(() => {
    (class, move) = (open_class(), each(Move.all))
    expect class.bo.post("{class.path}/bills", fresh_air).int_at("number") == 2
    offered = offer(class.bo, class.path, "Amber", 1, 2)
    invited = invite(class.bo, class.path, "Amber")
    for key in 0..300 { make_move(class, move, "{key}", offered, invited) }

    rows = stored_rows().size
    for key in 300..320 { make_move(class, move, "{key}", offered, invited) }
    expect stored_rows().size == rows
  })
}

// Amber tables a bill, amends bill 2, and makes Coral an offer and an invitation.
fn add_one_of_each(class: Class) -> List<Text> {
  Class { path, ann, .. } = class
  replies = [
    under_key(ann, "bill").post("{path}/bills", fresh_air),
    under_key(ann, "amendment").post("{path}/amendments", add_clause),
    offer(under_key(ann, "offer"), path, "Coral", 1, 1),
    invite(under_key(ann, "invitation"), path, "Coral"),
  ]
  expect replies.all(reply => reply.status() == 201)
  replies.map(reply => reply.body)
}

test "a retry sets up, tables, offers and holds nothing twice" with scenarios {
  with_server(() => {
    teacher = under_key(sign_up("tom"), "chamber")
    for _ in 0..2 {
      expect teacher.post("/chambers", `{"name":"9C"}`).status() == 201
    }

    expect teacher.get("/chambers").int_at("size") == 1

    class = open_class()
    Class { path, tess, ann, .. } = class
    expect add_one_of_each(class) == add_one_of_each(class)
    paper = ann.get("{path}/paper")
    expect paper.int_at("bills.size") == 1 and paper.int_at("bills.0.amendments.size") == 1
    for page in ["deals", "invitations"] { expect ann.get("{path}/{page}").int_at("size") == 1 }

    for _ in 0..2 {
      expect call_sitting(under_key(tess, "sit"), path, "monday").status() == 201
    }

    expect ann.get("{path}/paper").text_at("day") == "tuesday"
  })
}

test "a late retry doesn't bring back what was ruled out, turned down or decided" with scenarios {
  with_server(() => {
    class = open_class()
    Class { path, tess, ann, cy, .. } = class
    first = add_one_of_each(class)
    if each(true, false) {
      expect call_sitting(tess, path, "monday").status() == 201
    } else {
      expect tess.delete("{path}/questions/2").status() == 204
      for page in ["{path}/deals", "{path}/invitations"] {
        expect cy.delete("{page}/{cy.get(page).text_at("0.id")}").status() == 204
      }
    }

    kill()
    start([])
    expect add_one_of_each(class) == first
    expect ann.get("{path}/paper").json_at("bills") == "[]"
    for page in ["deals", "invitations"] { expect ann.get("{path}/{page}").body == "[]" }
  })
}

test "an account has 300 keys a day, and can play on without them" with scenarios {
  with_server(() => {
    Class { path, ann, bo, .. } = open_class()
    for key in 0..300 {
      expect whip(under_key(ann, "whip-{key}"), path, 1, "aye").status() == 200
      expect turn_down(ann, path, invite(under_key(ann, "{key}"), path, "Coral")).status() == 204
    }

    spent = under_key(ann, "one-more")
    expect refusal(spent.post("{path}/bills", fresh_air)) == "429 too_many"
    expect invite(under_key(ann, "0"), path, "Coral").status() == 201
    expect ann.get("{path}/invitations").body == "[]"

    expect ann.post("{path}/bills", fresh_air).int_at("number") == 2
    expect whip(spent, path, 2, "no").status() == 200
    expect accept(spent, path, offer(under_key(bo, "offer"), path, "Amber", 1, 2)).status() == 200
    expect take_up(spent, path, invite(bo, path, "Amber")).status() == 200
    wait(25h)
    expect spent.post("{path}/bills", fresh_air).status() == 201
  })
}

test "a chamber is set up once for each idempotency key, even across a crash" with scenarios {
  with_server(() => {
    tess = under_key(sign_up("tess"), "k")
    first = tess.post("/chambers", `{"name":"9B"}`)
    expect first.status() == 201
    kill()
    start([])
    expect tess.post("/chambers", `{"name":"9B"}`).text_at("id") == first.text_at("id")
  })
}

test "a repeated whip runs again, and a repeated withdrawal gets its first reply" with scenarios {
  with_server(() => {
    Class { path, ann, bo, .. } = class_with_bill()
    for (key, told) in [("a", "aye"), ("b", "no"), ("a", "aye")] {
      expect whip(under_key(bo, key), path, 2, told).status() == 200
      expect bo.get("{path}/paper").text_at("bills.0.your_whip") == told
    }

    for _ in 0..2 {
      expect under_key(ann, "k").delete("{path}/questions/2").status() == 204
    }

    expect ann.delete("{path}/questions/2").status() == 404
  })
}
