// Deleting an account, and what becomes of its chambers, parties and orders.
import server/private_rows { Private }
import server/scenarios { day, kill, start, wait }
import ./chamber { Chamber }
import ./classroom {
  Class, accept, busy_class, call_sitting, found_party, gather, offer, sign_up, whip, with_server,
}
import ./division { Whip }
import ./state { with_chambers }

test "a teacher who leaves doesn't hold up other classes with one huge change" {
  classes = ["a", "b"].map(code => Chamber { name: "9B", speaker: "tess", code })
  var state = with_chambers(classes), tx = saved_state.fake_tx("tess", Moment.epoch())
  for id in ["a", "b"] {
    for party in 0..40 {
      for question in 1..=161 { state.whips.put((id, party, question), Private(id, Whip.no)) }
    }
  }

  whips = state.whips.size()
  _ = remove_rows(edit state, edit tx, "tess")
  expect 0 < whips - state.whips.size() <= 10_000  // That's the store's advice for one change.
}

test "a leader who leaves steps down in each chamber, and nobody else does" {
  classes = ["a", "b"].map(code => {
    var class = Chamber { name: "9B", speaker: "tess", code }
    class.add_party("ann", "Amber")
    class.add_party("bo", "Blue")
    class
  })

  var state = with_chambers(classes), tx = saved_state.fake_tx("bo", Moment.epoch())
  for has_work in [true, true, false] { expect remove_rows(edit state, edit tx, "bo") == has_work }
  expect state.chambers.count_by(it => it.leader, "bo") == 0
  expect state.chambers.count_by(it => it.leader, "ann") == 2
}

test "an old session needs the password to delete the account" with scenarios {
  with_server(() => {
    ann = sign_up("ann")
    wait(day)
    expect ann.delete("/me").status() == 403
    expect ann.call("DELETE", "/me", `{"password":"ann password"}`).status() == 204
  })
}

test "a party outlasts its leader's account, and a chamber goes with its speaker's" with scenarios {
  with_server(() => {
    Class { path, tess, ann, bo, .. } = gather()
    other = gather("other")
    expect ann.delete("/me").status() == 204
    wait(1m)
    expect bo.get(path).int_at("parties.size") == 3
    expect tess.delete("/me").status() == 204
    wait(1m)
    expect bo.get(path).status() == 404 and other.bo.get(other.path).status() == 200
  })
}

test "a deleted account leaves every chamber, even across a crash" with scenarios {
  with_server(() => {
    Class { path, tess, ann, bo, .. } = gather()
    for _ in 0..3 {
      code = ann.post("/chambers", `{"name":"Club"}`).text_at("code")
      expect found_party(bo, code, "Blue").status() == 201
    }

    expect ann.delete("/me").status() == 204
    kill()
    start([])
    wait(1m)
    expect bo.get("/chambers").int_at("size") == 1 and tess.get(path).int_at("parties.size") == 3
  })
}

test "a leader's whips and promises outlast their account" with scenarios {
  with_server(() => {
    Class { path, tess, ann, bo, .. } = busy_class()
    expect accept(bo, path, offer(ann, path, "Blue", 3, 2)).status() == 200
    expect whip(ann, path, 1, "abstain").status() == 200
    expect ann.delete("/me").status() == 204
    wait(13h)
    expect bo.get("{path}/votes/1").text_at("ballots.0.whip") == "abstain"
    expect bo.get("{path}/sittings/monday").text_at("promises.0.verdict") == "kept"
    expect sign_up("ann").get(path).status() == 404

    expect whip(bo, path, 5, "no").status() == 200
    expect tess.call("DELETE", "/me", `{"password":"tess password"}`).status() == 204
    wait(1m)
    expect bo.get(path).status() == 404
  })
}

test "an offer outlasts its leader's account, and each deal's promise is judged by itself"
    with scenarios {
  with_server(() => {
    Class { path, tess, ann, bo, .. } = busy_class()
    offers = [offer(ann, path, "Blue", 3, 2), offer(ann, path, "Blue", 3, 1)]
    expect whip(ann, path, 3, "no").status() == 200 and ann.delete("/me").status() == 204
    wait(1m)
    for offered in offers { expect accept(bo, path, offered).status() == 200 }
    expect call_sitting(tess, path, "monday").json_at("promises").count("broken") == 2
  })
}
