// Who may set up a chamber. These tests run the real server, with and without a key.
import json
import server/scenarios {
  Reply, TestClient, anonymous, checkpoint, count_files_containing, count_writes_containing,
  run_command, send_sigterm, set_disk_fault, start, stored_rows,
}
import ./classroom { call_sitting, found_party, refusal, sign_up, under_key }
import ./main

const key = "chalk-and-slate-2027"

fn with_key(scene: fn()) {
  scenarios.run(main.main, settings: ["TEACHER_KEY={key}"], scene)
}

fn set_up(caller: TestClient, sent: Str) -> Reply {
  caller.post("/chambers", json.object().put("name", "9B").put("key", sent).finish())
}

fn is_turned_away(reply: Reply) -> Bool { refusal(reply) == "403 not_a_teacher" }

test "a stranger can't set up chambers on a server that has a key" with scenarios {
  with_key(() => {
    stranger = sign_up("sam")
    expect is_turned_away(stranger.post("/chambers", `{"name":"9B"}`))
    expect stranger.get("/chambers").int_at("size") == 0
  })
}

test "a teacher signs in, and sends the exact key each time" with scenarios {
  with_key(() => {
    tess = sign_up("tess")
    made = set_up(tess, key)
    expect made.status() == 201 and not made.contains(key)
    expect is_turned_away(tess.post("/chambers", `{"name":"9B"}`))
    for wrong in ["", "chalk-and-slate-202", "CHALK-AND-SLATE-2027", "chalk-and-slate-2027 "] {
      expect is_turned_away(set_up(tess, wrong))
    }

    expect tess.get("/chambers").int_at("size") == 1
    expect set_up(anonymous(), key).status() == 401
  })
}

const odd_keys: List<Text> = [`"anything"`, `""`, "null", "7", "true", `["a"]`, `{"a":1}`]

test "a caller without the key is turned away, whatever else they send" with scenarios {
  with_key(() => {
    stranger = sign_up("sam")
    for odd in odd_keys {
      expect is_turned_away(stranger.post("/chambers", `{"name":"9B","key":` + odd + "}"))
    }

    for body in [`{}`, `[]`, `{"name":""}`, `{"name":"9B","is_teacher":true}`] {
      expect is_turned_away(stranger.post("/chambers", body))
    }

    expect stored_rows("chambers").is_empty()
  })
}

test "a server without a key ignores one" with scenarios {
  scenarios.run(main.main, () => {
    tess = sign_up("tess")
    for odd in odd_keys {
      expect tess.post("/chambers", `{"name":"9C","key":` + odd + "}").status() == 201
    }

    expect stored_rows("chambers").size == odd_keys.size
  })
}

test "a chamber carries on when the key is first set, or changed" with scenarios {
  first: List<Text> = if each(true, false) { ["TEACHER_KEY={key}"] } else { [] }
  scenarios.run(main.main, autostart: false, () => {
    start(first)
    tess = sign_up("tess")
    made = set_up(tess, key)
    start(["TEACHER_KEY=ink-and-blotter-2028"])

    for (pupil, party) in [("ann", "Amber"), ("bo", "Blue")] {
      expect found_party(sign_up(pupil), made.text_at("code"), party).status() == 201
    }

    path = "/chambers/{made.text_at("id")}"
    expect tess.post("{path}/opening", `{}`).status() == 200
    expect call_sitting(tess, path, "monday").status() == 201
    expect is_turned_away(set_up(tess, key))
    expect set_up(tess, "ink-and-blotter-2028").status() == 201
  })
}

test "a teacher's repeated request gets its first reply, while the key is right" with scenarios {
  with_key(() => {
    tess = under_key(sign_up("tess"), "k")
    first = set_up(tess, key)
    expect first.status() == 201 and set_up(tess, key).body == first.body
    start(["TEACHER_KEY=ink-and-blotter-2028"])
    expect is_turned_away(set_up(tess, key))
  })
}

test "the key is in no reply, log line or saved data, even when a request fails" with scenarios {
  scenarios.run(main.main, autostart: false, () => {
    since = checkpoint()
    start(["TEACHER_KEY={key}"])
    tess = sign_up("tess")
    for at, (status, template) in [
      (201, `{"name":"Class 9B","key":"KEY"}`),
      (400, `{"name":"","key":"KEY"}`),
      (400, `{"name":"9B","key":"KEY","other":"KEY"}`),
      (400, `{"name":"9B","key":"KEY","key":"KEY"}`),
      (400, `{"name":"9B","key":"KEY"`),
      (400, `{"name":"9B","key":KEY}`),
      (403, `{"name":"9B","key":"KEY!"}`),
      (403, `{"name":"9B","key":["KEY"]}`),
      (403, `{"name":"9B","KEY":"key"}`),
      (403, `{"name":"9B"}`),
    ] {
      body = template.replace("KEY", key)
      reply = under_key(tess, "{at}").post("/chambers", body)
      expect reply.status() == status and not reply.contains(key)
      expect not anonymous().post("/chambers", body).contains(key)
    }

    expect is_turned_away(tess.post("/chambers?key={key}", `{"name":"9B"}`))
    expect not tess.get("/chambers").contains(key)
    set_disk_fault(:full)
    unsaved = set_up(tess, key)
    expect unsaved.status() == 507 and not unsaved.contains(key)
    set_disk_fault(:ok)
    send_sigterm()

    expect since.was_logged("POST /chambers") and since.places_reached(key).is_empty()
    expect count_writes_containing("Class 9B") > 0 and count_writes_containing(key) == 0
  })
}

const short_key = "chalk-and-slate"

test "a public server needs a key, and no server takes a short one" with scenarios {
  variables: Text = each(
    "HOSTS=school.example",
    "HOST=0.0.0.0",
    "HOST=::",
    "HOST=192.168.1.5",
    "HOST=::ffff:192.168.1.5",
    "HOST=0.0.0.0 HOSTS=school.example",
    "TEACHER_KEY=",
    "TEACHER_KEY={short_key}",
    "TEACHER_KEY={short_key} HOSTS=school.example",
    "TEACHER_KEY={"é".repeat(15)}",
  )
  scenarios.run(main.main, autostart: false, () => {
    refused = run_command(variables)
    expect refused.exit_code == 2 and refused.stderr.contains("TEACHER_KEY")
    expect not refused.stderr.contains(short_key) and refused.stdout == ""
    expect count_files_containing("") == 0
  })
}

test "a server starts with a key of 16 characters, or with none on loopback" with scenarios {
  shortest = "é".repeat(16)
  variables: List<Text> = each(
    ["TEACHER_KEY={shortest}"],
    ["TEACHER_KEY={shortest}", "HOST=0.0.0.0", "HOSTS=school.example"],
    ["HOST=localhost"],
    ["HOSTS="],
  )
  scenarios.run(main.main, autostart: false, () => {
    start(variables)
    expect set_up(sign_up("tess"), shortest).status() == 201 and count_files_containing("") > 0
  })
}

expect is_loopback(each("127.0.0.1", "127.9.9.9", "::1", "0:0:0:0:0:0:0:1", "::ffff:127.0.0.1"))
expect not is_loopback(each("", "128.0.0.1", "127.0.0.1.example", "64:ff9b::127.0.0.1"))
