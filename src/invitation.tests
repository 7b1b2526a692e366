// Invitations, and the coalitions that come of them. These tests run the real server.
import json
import tasks
import server/scenarios { TestClient, kill, start, stored_rows, wait }
import ./classroom {
  Class, accept, agree, call_sitting, calm_class, confidence_whip, gather, invitations_of, invite,
  night, offer, points, promises_in, refusal, take_up, turn_down, whip, with_server,
}

test "a leader invites another party, whose leader accepts" with scenarios {
  with_server(() => {
    Class { path, ann, cy, .. } = calm_class()
    sent = invite(ann, path, "coral")
    shown = json.object().put("id", sent.text_at("id")).put("from", "Amber").put("to", "Coral")
    expect sent.status() == 201 and sent.body == (copy shown).put("status", "open").finish()
    expect refusal(take_up(ann, path, sent)) == "403 own_offer"

    accepted = take_up(cy, path, sent)
    expect accepted.status() == 200 and accepted.body == shown.put("status", "accepted").finish()
    expect take_up(cy, path, sent).body == accepted.body
    for leader in [ann, cy] {
      expect leader.get("{path}/invitations").body == "[{accepted.body}]"
      expect refusal(turn_down(leader, path, sent)) == "409 already_accepted"
    }
  })
}

test "a party that asks to lead can't follow, and one that follows can't lead" with scenarios {
  with_server(() => {
    Class { path, tess, ann, dee, .. } = calm_class()
    expect refusal(invite(ann, path, "Blue")) == "409 in_office"
    to_coral = invite(ann, path, "Coral")
    expect to_coral.status() == 201
    expect refusal(invite(ann, path, "Coral")) == "409 already_invited"

    from_dusk = invite(dee, path, "Amber")
    expect refusal(take_up(ann, path, from_dusk)) == "409 already_committed"
    expect turn_down(ann, path, to_coral).status() == 204
    expect take_up(ann, path, from_dusk).status() == 200
    expect refusal(invite(ann, path, "Coral")) == "409 already_committed"
    expect refusal(invite(ann, path, "Blue")) == "409 in_office"
    expect refusal(turn_down(dee, path, from_dusk)) == "409 already_accepted"
    expect refusal(invite(dee, path, "Amber")) == "409 already_invited"

    expect refusal(invite(ann, path, "Amber")) == "400 no_such_party"
    expect refusal(tess.get("{path}/invitations")) == "403 leaders_only"
  })
}

test "a party that has accepted can still be invited, and nobody else learns why it declines"
    with scenarios {
  with_server(() => {
    Class { path, tess, ann, cy, eve, .. } = calm_class()
    from_amber = invite(ann, path, "Coral")
    expect take_up(cy, path, from_amber).status() == 200
    from_elm = invite(eve, path, "Coral")
    expect from_elm.status() == 201
    expect refusal(take_up(cy, path, from_elm)) == "409 already_committed"
    expect invitations_of(eve, path) == ["Elm Coral open"]
    expect turn_down(eve, path, from_amber).status() == 404
    expect take_up(eve, path, from_amber).status() == 404
    expect refusal(take_up(ann, path, invite(eve, path, "Amber"))) == "409 already_committed"

    kill()
    start([])
    expect invitations_of(cy, path) == ["Amber Coral accepted", "Elm Coral open"]
    expect night(tess, path) == "falls 11-19: Amber [Coral]"
    monday = eve.get("{path}/sittings/monday")
    expect promises_in(monday) == ["Coral Amber 1 no kept"] and not monday.contains("Elm")
  })
}

test "either side ends an open invitation, which may then be sent again" with scenarios {
  with_server(() => {
    Class { path, ann, cy, .. } = calm_class()
    for leader in [ann, cy] {
      sent = invite(ann, path, "Coral")
      expect turn_down(leader, path, sent).status() == 204
      expect take_up(cy, path, sent).status() == 404
    }

    expect invite(ann, path, "Coral").status() == 201
    expect invite(cy, path, "Amber").status() == 201
    expect invitations_of(ann, path) == ["Amber Coral open", "Coral Amber open"]
  })
}

test "an invitation needs a leader, another party and a chamber in session" with scenarios {
  with_server(() => {
    Class { path, tess, ann, bo, cy, .. } = gather(parties: 5)
    expect refusal(invite(ann, path, "Coral")) == "409 not_in_session"
    expect tess.post("{path}/opening", `{"seed":1}`).status() == 200
    expect refusal(invite(tess, path, "Coral")) == "403 leaders_only"
    for party in ["Blue", "Fawn"] {
      expect refusal(invite(bo, path, party)) == "400 no_such_party"
    }

    sent = invite(ann, path, "Coral")
    expect refusal(take_up(tess, path, sent)) == "403 leaders_only"
    expect refusal(turn_down(tess, path, sent)) == "403 leaders_only"
    expect call_sitting(tess, path, "monday").status() == 201
    expect take_up(cy, path, sent).status() == 404 and stored_rows("invitations").is_empty()

    wait(6 * 24h)
    expect refusal(invite(ann, path, "Coral")) == "409 not_in_session"
    expect invitations_of(ann, path).is_empty()
  })
}

test "invitations don't count toward the ten offers" with scenarios {
  with_server(() => {
    Class { path, ann, .. } = calm_class()
    expect invite(ann, path, "Coral").status() == 201
    for i in 0..10 {
      party = if i < 9 { "Coral" } else { "Dusk" }
      expect offer(ann, path, party, 1 + i % 9 / 3, 1 + i % 3).status() == 201
    }

    expect invite(ann, path, "Dusk").status() == 201
  })
}

test "a party that's pulled three ways at once goes just one way" with scenarios {
  with_server(() => {
    Class { path, ann, bo, cy, .. } = calm_class()
    sent = [invite(ann, path, "Coral"), invite(bo, path, "Coral")]
    replies = simulate(only: [], () => tasks.map_index(3, i => {
      if i < 2 { take_up(cy, path, sent[i]) } else { invite(cy, path, "Elm") }
    }))

    expect replies.filter(reply => reply.status() > 201).map(reply => refusal(reply))
      == ["409 already_committed", "409 already_committed"]
  })
}

test "an invitation that's withdrawn as it's accepted is one or the other" with scenarios {
  with_server(() => {
    Class { path, ann, cy, .. } = calm_class()
    sent = invite(ann, path, "Coral")
    statuses = simulate(only: [], () => tasks.map_index(2, i => {
      reply = if i == 0 { take_up(cy, path, sent) } else { turn_down(ann, path, sent) }
      reply.status()
    }))

    left = invitations_of(ann, path)
    expect (statuses == [200, 409] and left == ["Amber Coral accepted"])
      or (statuses == [404, 204] and left.is_empty())
  })
}

test "an accepted invitation sets both sides' whips on confidence, and on nothing else"
    with scenarios {
  with_server(() => {
    Class { path, ann, bo, cy, dee, eve, .. } = calm_class()
    agree(bo, ann, path)
    agree(dee, cy, path)
    expect invite(eve, path, "Coral").status() == 201
    leaders = [ann, bo, cy, dee, eve]
    expect leaders.map(leader => confidence_whip(leader, path))
      == ["aye", "aye", "no", "no", "free"]
    expect leaders.map(leader => leader.get("{path}/paper").text_at("bills.1.your_whip"))
      == ["free", "aye", "free", "free", "free"]

    for leader in [cy, dee] { expect whip(leader, path, 1, "abstain").status() == 200 }
    expect leaders.map(leader => leader.get("{path}/paper").json_at("confidence.breaks_promise"))
      == ["false", "false", "true", "false", "false"]
    expect cy.get("{path}/paper").json_at("bills.0.breaks_promise") == "false"
  })
}

test "invitations' promises come after those of deals, and the oldest comes first" with scenarios {
  with_server(() => {
    Class { path, tess, ann, bo, cy, dee, eve, .. } = calm_class()
    older = invite(ann, path, "Coral")
    agree(bo, eve, path)
    expect invite(dee, path, "Coral").status() == 201
    expect take_up(cy, path, older).status() == 200

    // The challenger and its guest then each promise the other an aye.
    expect accept(cy, path, offer(ann, path, "Coral", 1, 1)).status() == 200
    expect confidence_whip(ann, path) == "aye" and confidence_whip(cy, path) == "aye"
    loyalty = tess.get("{path}/members").int_at("20.loyalty")
    expect promises_in(call_sitting(tess, path, "monday")) == [
      "Amber Coral 1 aye kept",
      "Coral Amber 1 aye kept",
      "Coral Amber 1 no broken",
      "Elm Blue 1 aye kept",
    ]

    members = tess.get("{path}/members")
    expect members.text_at("20.party") == "Coral" and members.int_at("20.loyalty") == loyalty - 3
  })
}

test "an acceptance that races the sitting either counts or is refused" with scenarios {
  with_server(() => {
    Class { path, tess, ann, cy, .. } = calm_class()
    sent = invite(ann, path, "Coral")
    replies = simulate(only: [], () => tasks.map_index(2, i => {
      if i == 0 { take_up(cy, path, sent) } else { call_sitting(tess, path, "monday") }
    }))

    counted = promises_in(replies[1]) == ["Coral Amber 1 no kept"]
    expect replies[0].status() == if counted { 200 } else { 404 }
    expect invitations_of(cy, path).is_empty()
  })
}

fn whip_on_confidence(leader: TestClient, path: Str, told: Str) {
  question = leader.get("{path}/paper").int_at("confidence.number")
  expect whip(leader, path, question, told).status() == 200
}

// Blue has invited Amber and Coral, and only Amber has accepted. Dusk is against them.
fn courted_class() -> Class {
  class = calm_class()
  agree(class.bo, class.ann, class.path)
  expect invite(class.bo, class.path, "Coral").status() == 201
  whip_on_confidence(class.dee, class.path, "no")
  class
}

test "a partner stays all week without another invitation, and scores each night" with scenarios {
  with_server(() => {
    Class { path, tess, ann, bo, cy, dee, eve, .. } = courted_class()
    expect tess.get("{path}/standings").json_at("partners") == "[]"
    expect night(tess, path) == "survives 20-11: Blue [Amber]"
    expect promises_in(eve.get("{path}/sittings/monday")) == ["Amber Blue 1 aye kept"]
    expect points(tess, path, "office") == [10, 15, 0, 0, 0]

    expect [ann, bo, cy, dee, eve].all(leader => invitations_of(leader, path).is_empty())
    expect confidence_whip(ann, path) == "aye" and confidence_whip(cy, path) == "free"
    for _ in 0..4 { expect night(tess, path) == "survives 20-0: Blue [Amber]" }
    expect points(tess, path, "office") == [80, 120, 0, 0, 0]
  })
}

test "a party that breaks its promise to the government doesn't join it" with scenarios {
  with_server(() => {
    Class { path, tess, ann, .. } = courted_class()
    whip_on_confidence(ann, path, "abstain")
    expect night(tess, path) == "survives 11-11: Blue []"
    expect points(tess, path, "office") == [0, 15, 0, 0, 0]
    expect points(tess, path, "promises") == [-30, 0, 0, 0, 0]
  })
}

test "a partner leaves by any other whip, and keeps its points and its good name" with scenarios {
  with_server(() => {
    Class { path, tess, ann, .. } = courted_class()
    expect night(tess, path) == "survives 20-11: Blue [Amber]"
    whip_on_confidence(ann, path, "free")
    expect night(tess, path) == "survives 11-0: Blue []"
    expect points(tess, path, "office") == [10, 30, 0, 0, 0]
    expect points(tess, path, "promises") == [0, 0, 0, 0, 0]

    // An aye doesn't bring it back, and Monday's summary is as it was.
    whip_on_confidence(ann, path, "aye")
    expect night(tess, path) == "survives 20-0: Blue []"
    expect ann.get("{path}/sittings/monday").json_at("confidence.partners") == `["Amber"]`
  })
}

test "the government can't invite its partner, and lists new ones in the order of joining"
    with scenarios {
  with_server(() => {
    Class { path, tess, ann, bo, cy, dee, eve, .. } = calm_class()
    agree(bo, cy, path)
    expect night(tess, path) == "survives 21-0: Blue [Coral]"
    expect refusal(invite(bo, path, "Coral")) == "409 in_office"
    expect refusal(invite(cy, path, "Blue")) == "409 in_office"
    expect invite(dee, path, "Coral").status() == 201

    for guest in [eve, ann] { agree(bo, guest, path) }
    expect night(tess, path) == "survives 41-0: Blue [Amber,Coral,Elm]"
  })
}

test "invitations and partnerships outlast their leaders' accounts" with scenarios {
  with_server(() => {
    Class { path, tess, ann, bo, .. } = calm_class()
    sent = invite(bo, path, "Amber")
    expect bo.delete("/me").status() == 204
    wait(1m)
    expect take_up(ann, path, sent).status() == 200 and ann.delete("/me").status() == 204
    wait(1m)
    for _ in 0..2 { expect night(tess, path) == "survives 20-0: Blue [Amber]" }
  })
}

test "a challenger takes office with its partner, and they score from the next night"
    with scenarios {
  with_server(() => {
    Class { path, tess, ann, cy, .. } = calm_class()
    agree(ann, cy, path)
    expect night(tess, path) == "falls 11-19: Amber [Coral]"
    expect points(tess, path, "office") == [0, 0, 0, 0, 0]
    expect night(tess, path) == "survives 19-0: Amber [Coral]"
    expect points(tess, path, "office") == [15, 0, 10, 0, 0]
  })
}

test "a challenger that doesn't whip no forms no coalition, and breaks no promise" with scenarios {
  with_server(() => {
    Class { path, tess, ann, cy, eve, .. } = calm_class()
    agree(ann, cy, path)
    whip_on_confidence(ann, path, "abstain")
    whip_on_confidence(eve, path, "no")
    expect night(tess, path) == "falls 11-21: Dusk []"
    expect promises_in(eve.get("{path}/sittings/monday")) == ["Coral Amber 1 no kept"]
    expect points(tess, path, "promises") == [0, 0, 0, 0, 0]
  })
}

test "office goes to the coalition with the most seats, of those that kept their word"
    with scenarios {
  with_server(() => {
    Class { path, tess, ann, cy, dee, eve, .. } = calm_class()
    agree(ann, dee, path)
    agree(cy, eve, path)
    if each(true, false) {
      expect night(tess, path) == "falls 11-41: Coral [Elm]"
    } else {
      whip_on_confidence(eve, path, "abstain")
      expect night(tess, path) == "falls 11-30: Amber [Dusk]"
      expect points(tess, path, "promises") == [0, 0, 0, 0, -30]
    }
  })
}

test "of two coalitions with as many seats, the larger challenger's wins" with scenarios {
  with_server(() => {
    // The parties have 7, 9, 8, 10 and 8 seats, and Dusk governs.
    Class { path, tess, ann, bo, cy, eve, .. } = calm_class(seed: 10)
    agree(ann, bo, path)
    agree(cy, eve, path)
    expect night(tess, path) == "falls 10-32: Coral [Elm]"
  })
}

test "a partner may join a challenger, or break that promise and stay" with scenarios {
  with_server(() => {
    Class { path, tess, ann, cy, .. } = courted_class()
    expect night(tess, path) == "survives 20-11: Blue [Amber]"
    agree(cy, ann, path)
    if each(true, false) {
      expect night(tess, path) == "falls 11-19: Coral [Amber]"
      expect points(tess, path, "office") == [10, 15, 0, 0, 0]
      expect points(tess, path, "promises") == [0, 0, 0, 0, 0]
    } else {
      whip_on_confidence(ann, path, "aye")
      expect night(tess, path) == "survives 20-10: Blue [Amber]"
      expect points(tess, path, "office") == [20, 30, 0, 0, 0]
      expect points(tess, path, "promises") == [-30, 0, 0, 0, 0]
    }
  })
}

test "a partner may lead the challenge, and the other partners go out with the government"
    with scenarios {
  with_server(() => {
    Class { path, tess, ann, bo, cy, dee, eve, .. } = calm_class()
    for guest in [ann, cy] { agree(bo, guest, path) }
    expect night(tess, path) == "survives 30-0: Blue [Amber,Coral]"
    for guest in [eve, dee] { agree(ann, guest, path) }
    expect confidence_whip(ann, path) == "no" and confidence_whip(cy, path) == "aye"
    expect night(tess, path) == "falls 21-31: Amber [Dusk,Elm]"
    expect points(tess, path, "office") == [10, 15, 10, 0, 0]
  })
}
