// Sending and accepting invitations, and what that promises. These tests run the real server.
import json
import tasks
import server/scenarios { kill, start, stored_rows, wait }
import ./classroom {
  Class, accept, agree, call_sitting, calm_class, confidence_whip, gather, invitations_of, invite,
  night, offer, open_class, promises_in, refusal, take_up, turn_down, whip, with_server,
}

test "a leader invites another party, whose leader accepts" with scenarios {
  with_server(() => {
    Class { path, ann, cy, .. } = calm_class()
    sent = invite(ann, path, "coral")
    shown = json.object().put("id", sent.text_at("id")).put("from", "Amber").put("to", "Coral")
    expect sent.status() == 201 and sent.body == (copy shown).put("status", "open").finish()
    expect refusal(take_up(ann, path, sent)) == "403 own_offer"

    accepted = take_up(cy, path, sent)
    expect accepted.status() == 200 and accepted.body == shown.put("status", "accepted").finish()
    expect take_up(cy, path, sent).body == accepted.body
    for leader in [ann, cy] {
      expect leader.get("{path}/invitations").body == "[{accepted.body}]"
      expect refusal(turn_down(leader, path, sent)) == "409 already_accepted"
    }
  })
}

test "a party that asks to lead can't follow, and one that follows can't lead" with scenarios {
  with_server(() => {
    Class { path, tess, ann, dee, .. } = calm_class()
    expect refusal(invite(ann, path, "Blue")) == "409 in_office"
    to_coral = invite(ann, path, "Coral")
    expect to_coral.status() == 201
    expect refusal(invite(ann, path, "Coral")) == "409 already_invited"

    from_dusk = invite(dee, path, "Amber")
    expect refusal(take_up(ann, path, from_dusk)) == "409 already_committed"
    expect turn_down(ann, path, to_coral).status() == 204
    expect take_up(ann, path, from_dusk).status() == 200
    expect refusal(invite(ann, path, "Coral")) == "409 already_committed"
    expect refusal(invite(ann, path, "Blue")) == "409 in_office"
    expect refusal(turn_down(dee, path, from_dusk)) == "409 already_accepted"
    expect refusal(invite(dee, path, "Amber")) == "409 already_invited"

    expect refusal(invite(ann, path, "Amber")) == "400 no_such_party"
    expect refusal(tess.get("{path}/invitations")) == "403 leaders_only"
  })
}

test "a party that has accepted can still be invited, and nobody else learns why it declines"
    with scenarios {
  with_server(() => {
    Class { path, tess, ann, cy, eve, .. } = calm_class()
    from_amber = invite(ann, path, "Coral")
    expect take_up(cy, path, from_amber).status() == 200
    from_elm = invite(eve, path, "Coral")
    expect from_elm.status() == 201
    expect refusal(take_up(cy, path, from_elm)) == "409 already_committed"
    expect invitations_of(eve, path) == ["Elm Coral open"]
    expect turn_down(eve, path, from_amber).status() == 404
    expect take_up(eve, path, from_amber).status() == 404
    expect refusal(take_up(ann, path, invite(eve, path, "Amber"))) == "409 already_committed"

    kill()
    start([])
    expect invitations_of(cy, path) == ["Amber Coral accepted", "Elm Coral open"]
    expect night(tess, path) == "falls 11-19: Amber [Coral]"
    monday = eve.get("{path}/sittings/monday")
    expect promises_in(monday) == ["Coral Amber 1 no kept"] and not monday.contains("Elm")
  })
}

test "of two parties that invite each other, neither accepts while its own is out" with scenarios {
  with_server(() => {
    Class { path, ann, cy, .. } = open_class()
    (from_amber, from_coral) = (invite(ann, path, "Coral"), invite(cy, path, "Amber"))
    expect refusal(take_up(ann, path, from_coral)) == "409 already_committed"
    expect refusal(take_up(cy, path, from_amber)) == "409 already_committed"
    expect turn_down(ann, path, from_coral).status() == 204
    expect take_up(cy, path, from_amber).status() == 200
  })
}

test "either side ends an open invitation, which may then be sent again" with scenarios {
  with_server(() => {
    Class { path, ann, cy, .. } = calm_class()
    for leader in [ann, cy] {
      sent = invite(ann, path, "Coral")
      expect turn_down(leader, path, sent).status() == 204
      expect take_up(cy, path, sent).status() == 404
    }

    expect invite(ann, path, "Coral").status() == 201
    expect invite(cy, path, "Amber").status() == 201
    expect invitations_of(ann, path) == ["Amber Coral open", "Coral Amber open"]
  })
}

test "an invitation needs a leader, another party and a chamber in session" with scenarios {
  with_server(() => {
    Class { path, tess, ann, bo, cy, .. } = gather(parties: 5)
    expect refusal(invite(ann, path, "Coral")) == "409 not_in_session"
    expect tess.post("{path}/opening", `{"seed":1}`).status() == 200
    expect refusal(invite(tess, path, "Coral")) == "403 leaders_only"
    for party in ["Blue", "Fawn"] {
      expect refusal(invite(bo, path, party)) == "400 no_such_party"
    }

    sent = invite(ann, path, "Coral")
    expect refusal(take_up(tess, path, sent)) == "403 leaders_only"
    expect refusal(turn_down(tess, path, sent)) == "403 leaders_only"
    expect call_sitting(tess, path, "monday").status() == 201
    expect take_up(cy, path, sent).status() == 404 and stored_rows("invitations").is_empty()

    wait(6 * 24h)
    expect refusal(invite(ann, path, "Coral")) == "409 not_in_session"
    expect invitations_of(ann, path).is_empty()
  })
}

test "invitations don't count toward the ten offers" with scenarios {
  with_server(() => {
    Class { path, ann, .. } = calm_class()
    expect invite(ann, path, "Coral").status() == 201
    for i in 0..10 {
      party = if i < 9 { "Coral" } else { "Dusk" }
      expect offer(ann, path, party, 1 + i % 9 / 3, 1 + i % 3).status() == 201
    }

    expect invite(ann, path, "Dusk").status() == 201
  })
}

test "a party that's pulled three ways at once goes just one way" with scenarios {
  with_server(() => {
    Class { path, ann, bo, cy, .. } = calm_class()
    sent = [invite(ann, path, "Coral"), invite(bo, path, "Coral")]
    replies = simulate(only: [], () => tasks.map_index(3, i => {
      if i < 2 { take_up(cy, path, sent[i]) } else { invite(cy, path, "Elm") }
    }))

    expect replies.filter(reply => reply.status() > 201).map(reply => refusal(reply))
      == ["409 already_committed", "409 already_committed"]
  })
}

test "an invitation that's withdrawn as it's accepted is one or the other" with scenarios {
  with_server(() => {
    Class { path, ann, cy, .. } = calm_class()
    sent = invite(ann, path, "Coral")
    statuses = simulate(only: [], () => tasks.map_index(2, i => {
      reply = if i == 0 { take_up(cy, path, sent) } else { turn_down(ann, path, sent) }
      reply.status()
    }))

    left = invitations_of(ann, path)
    expect (statuses == [200, 409] and left == ["Amber Coral accepted"])
      or (statuses == [404, 204] and left.is_empty())
  })
}

test "an accepted invitation sets both sides' whips on confidence, and on nothing else"
    with scenarios {
  with_server(() => {
    Class { path, ann, bo, cy, dee, eve, .. } = calm_class()
    agree(bo, ann, path)
    agree(dee, cy, path)
    expect invite(eve, path, "Coral").status() == 201
    leaders = [ann, bo, cy, dee, eve]
    expect leaders.map(leader => confidence_whip(leader, path))
      == ["aye", "aye", "no", "no", "free"]
    expect leaders.map(leader => leader.get("{path}/paper").text_at("bills.1.your_whip"))
      == ["free", "aye", "free", "free", "free"]

    for leader in [cy, dee] { expect whip(leader, path, 1, "abstain").status() == 200 }
    expect leaders.map(leader => leader.get("{path}/paper").json_at("confidence.breaks_promise"))
      == ["false", "false", "true", "false", "false"]
    expect cy.get("{path}/paper").json_at("bills.0.breaks_promise") == "false"
  })
}

test "invitations' promises come after those of deals, and the oldest comes first" with scenarios {
  with_server(() => {
    Class { path, tess, ann, bo, cy, dee, eve, .. } = calm_class()
    older = invite(ann, path, "Coral")
    agree(bo, eve, path)
    expect invite(dee, path, "Coral").status() == 201
    expect take_up(cy, path, older).status() == 200

    // The challenger and its guest then each promise the other an aye.
    expect accept(cy, path, offer(ann, path, "Coral", 1, 1)).status() == 200
    expect confidence_whip(ann, path) == "aye" and confidence_whip(cy, path) == "aye"
    loyalty = tess.get("{path}/members").int_at("20.loyalty")
    expect promises_in(call_sitting(tess, path, "monday")) == [
      "Amber Coral 1 aye kept",
      "Coral Amber 1 aye kept",
      "Coral Amber 1 no broken",
      "Elm Blue 1 aye kept",
    ]

    members = tess.get("{path}/members")
    expect members.text_at("20.party") == "Coral" and members.int_at("20.loyalty") == loyalty - 3
  })
}

test "an acceptance that races the sitting either counts or is refused" with scenarios {
  with_server(() => {
    Class { path, tess, ann, cy, .. } = calm_class()
    sent = invite(ann, path, "Coral")
    replies = simulate(only: [], () => tasks.map_index(2, i => {
      if i == 0 { take_up(cy, path, sent) } else { call_sitting(tess, path, "monday") }
    }))

    counted = promises_in(replies[1]) == ["Coral Amber 1 no kept"]
    expect replies[0].status() == if counted { 200 } else { 404 }
    expect invitations_of(cy, path).is_empty()
  })
}
