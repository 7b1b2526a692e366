// Who may set up a chamber. These tests run the real server, with and without a key.
import json
import server/scenarios { Reply, TestClient, anonymous }
import ./main { sign_up }

const key = "chalk-and-slate-2027"

fn with_key(scene: fn()) {
  scenarios.run(main.main, settings: ["TEACHER_KEY={key}"], scene)
}

fn set_up(caller: TestClient, sent: Str) -> Reply {
  caller.post("/chambers", json.object().put("name", "9B").put("key", sent).finish())
}

fn is_turned_away(reply: Reply) -> Bool {
  reply.status() == 403 and reply.text_at("error") == "not_a_teacher"
}

test "a stranger can't set up chambers on a server that has a key" with scenarios {
  with_key(() => {
    stranger = sign_up("sam")
    expect is_turned_away(stranger.post("/chambers", `{"name":"9B"}`))
    expect stranger.get("/chambers").int_at("size") == 0
  })
}

test "a teacher signs in, and sends the exact key each time" with scenarios {
  with_key(() => {
    tess = sign_up("tess")
    made = set_up(tess, key)
    expect made.status() == 201 and not made.contains(key)
    expect is_turned_away(tess.post("/chambers", `{"name":"9B"}`))
    for wrong in ["", "chalk-and-slate-202", "CHALK-AND-SLATE-2027", "chalk-and-slate-2027 "] {
      expect is_turned_away(set_up(tess, wrong))
    }

    expect tess.get("/chambers").int_at("size") == 1
    expect set_up(anonymous(), key).status() == 401
  })
}
