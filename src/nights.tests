// Holding each night's sitting once, on the timer or at the speaker's word.
import tasks
import server/scenarios { day, wait }
import ./classroom {
  Class, accept, busy_class, call_sitting, fresh_air, offer, open_class, whip, with_server,
}
import ./deal_routes
import ./division { Whip }
import ./state { in_session }

// Holds Tuesday's sitting in the chamber of `in_session`, and returns its record.
pub fn hold_sitting(edit saved: State) -> Sitting {
  var tx = saved_state.fake_tx("tess", Moment.epoch())
  sit(edit saved, edit tx, "c")
  access.writer_for(saved, tx, "c").sitting(saved, :tuesday)
}

test "copies of a deal that are already saved can be accepted, and each is judged" {
  before = in_session()  // Its two deals are the same.
  var saved = copy before, tx = saved_state.fake_tx("bo", Moment.epoch())
  bo = access.writer_for(before, tx, "c")
  _ = deal_routes.accept_offer(edit saved, bo, "open")
  saved.whips.put(("c", 1, 2), Private("c", Whip.no))
  saved_state.run_rules(before, saved, edit tx)
  expect tx.broken_rule is none

  expect hold_sitting(edit saved).promises.map(judged => judged.verdict)
    == [:kept, :broken, :kept, :broken]
}

test "at night the service holds the votes, and publishes them" with scenarios {
  with_server(() => {
    Class { path, tess, ann, bo, cy, .. } = busy_class()
    for leader in [ann, bo, cy] {
      for question in [2, 3] { expect whip(leader, path, question, "aye").status() == 200 }
      expect whip(leader, path, 1, "no").status() == 200
    }

    seats = ann.get("{path}/members").int_at("size")
    wait(11h)
    expect ann.get("{path}/sittings/monday").status() == 404
    wait(2h)

    monday = cy.get("{path}/sittings/monday")
    expect monday.text_at("bills.0.amendments.0.result") == "carried"
    expect monday.text_at("bills.0.amendments.1.result") == "fell"
    expect monday.int_at("bills.0.amendments.1.fell_after") == 3
    expect monday.text_at("bills.0.result") == "carried"
      and monday.json_at("laws") == `["wind_farms"]`
    expect monday.json_at("confidence.survived") == "false"
    for question in [1, 2, 3] {
      expect tess.get("{path}/votes/{question}").int_at("ballots.size") == seats
    }

    expect tess.get("{path}/votes/4").status() == 404

    tuesday = ann.get("{path}/paper")
    expect tuesday.text_at("day") == "tuesday" and tuesday.int_at("bills.size") == 0
    expect tuesday.text_at("confidence.mover") == monday.text_at("confidence.successor")
    expect whip(ann, path, 1, "aye").status() == 404
    expect ann.get(path).text_at("next_sitting") == "2027-03-02T21:00:00.000Z"
  })
}

test "the chamber is dissolved after Friday, and its record stays" with scenarios {
  with_server(() => {
    Class { path, ann, .. } = open_class()
    wait(4 * day)
    expect ann.get("{path}/paper").text_at("day") == "friday"
    wait(day)
    expect ann.get(path).text_at("stage") == "dissolved"
    expect ann.post("{path}/bills", fresh_air).text_at("error") == "not_in_session"
    expect ann.get("{path}/sittings/friday").int_at("confidence.number") == 5
  })
}

test "whatever fails, the night is held once, with every order that was acknowledged"
    with scenarios {
  set_time_limit(5m)
  with_server(() => {
    Class { path, ann, bo, .. } = busy_class()
    wait(12h - 1m)
    told = simulate(() => {
      reply = whip(bo, path, 1, "abstain")
      wait(2m)
      reply
    })

    wait(10m)
    expect ann.get("{path}/paper").text_at("day") == "tuesday"
    expect ann.get("{path}/sittings/monday").int_at("bills.0.amendments.size") == 2
    if told.end is :status(200) {
      expect ann.get("{path}/votes/1").contains(`"whip":"abstain"`)
    }
  })
}

test "the speaker can hold a sitting early, and two clicks hold just one" with scenarios {
  with_server(() => {
    Class { path, tess, ann, .. } = busy_class()
    expect call_sitting(ann, path, "monday").text_at("error") == "speaker_only"
    expect call_sitting(tess, path, "tuesday").text_at("error") == "wrong_day"
    statuses =
      simulate(only: [], () => tasks.map_index(2, _ => call_sitting(tess, path, "monday").status()))
    expect statuses.sorted() == [201, 409]
    wait(13h)  // The time that was set for Monday passes.
    expect ann.get("{path}/paper").text_at("day") == "tuesday"
  })
}

test "an order that races the sitting either counts or is refused" with scenarios {
  with_server(() => {
    Class { path, tess, ann, bo, .. } = busy_class()
    offered = offer(ann, path, "Blue", 3, 2)
    statuses = simulate(only: [], () => tasks.map_index(3, i => {
      reply = match i {
        0 => whip(ann, path, 1, "abstain")
        1 => accept(bo, path, offered)
        else => call_sitting(tess, path, "monday")
      }

      reply.status()
    }))

    is_whipped = ann.get("{path}/votes/1").text_at("ballots.0.whip") == "abstain"
    is_struck = ann.get("{path}/sittings/monday").int_at("promises.size") == 2
    expect statuses == [if is_whipped { 200 } else { 404 }, if is_struck { 200 } else { 404 }, 201]
    expect ann.get("{path}/deals").int_at("size") == 0
  })
}
