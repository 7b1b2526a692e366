// Invitations, and the coalitions that come of them. These tests run the real server.
import json
import tasks
import server/scenarios { Reply, TestClient, kill, start, stored_rows, wait }
import ./classroom {
  accept, call_sitting, found_party, invite, offer, refusal, sign_up, take_up, turn_down, whip,
  with_server,
}

data Class {
  path: Text,
  speaker: TestClient,
  amber: TestClient,
  blue: TestClient,
  coral: TestClient,
  dusk: TestClient,
  elm: TestClient,
}

fn gather() -> Class {
  speaker = sign_up("speaker")
  made = speaker.post("/chambers", `{"name":"9B"}`)
  leaders = ["Amber", "Blue", "Coral", "Dusk", "Elm"].map(party => {
    leader = sign_up(party.lower_ascii())
    expect found_party(leader, made.text_at("code"), party).status() == 201
    leader
  })

  [amber, blue, coral, dusk, elm] = leaders else panic("there are five")
  Class { path: "/chambers/{made.text_at("id")}", speaker, amber, blue, coral, dusk, elm }
}

// With seed 1 the parties have 9, 11, 10, 11 and 11 seats, Blue governs and Dusk is next in line.
// Monday's two bills enact every compromise, so nobody feels pressure on confidence all week.
fn calm_class(seed: Int = 1) -> Class {
  class = gather()
  opening = json.object().put("seed", seed).finish()
  expect class.speaker.post("{class.path}/opening", opening).status() == 200
  for (leader, clauses) in [
    (class.amber, `["park_and_ride","homework_clubs","home_insulation","flats_over_shops"]`),
    (class.blue, `["mobile_doctors","hedgerow_grants","street_lights","close_loopholes"]`),
  ] {
    bill = `{"title":"Middle Way","clauses":` + clauses + "}"
    expect leader.post("{class.path}/bills", bill).status() == 201
  }

  class
}

fn invitations_of(leader: TestClient, path: Str) -> List<Text> {
  listed = leader.get("{path}/invitations")
  List.filled_by(listed.int_at("size"), at => {
    ["from", "to", "status"].map(field => listed.text_at("{at}.{field}")).join(" ")
  })
}

test "a leader invites another party, whose leader accepts" with scenarios {
  with_server(() => {
    Class { path, amber, coral, .. } = calm_class()
    sent = invite(amber, path, "coral")
    shown = json.object().put("id", sent.text_at("id")).put("from", "Amber").put("to", "Coral")
    expect sent.status() == 201 and sent.body == (copy shown).put("status", "open").finish()
    expect refusal(take_up(amber, path, sent)) == "403 own_offer"

    accepted = take_up(coral, path, sent)
    expect accepted.status() == 200 and accepted.body == shown.put("status", "accepted").finish()
    expect take_up(coral, path, sent).body == accepted.body
    for leader in [amber, coral] {
      expect leader.get("{path}/invitations").body == "[{accepted.body}]"
      expect refusal(turn_down(leader, path, sent)) == "409 already_accepted"
    }
  })
}

test "a party that asks to lead can't follow, and one that follows can't lead" with scenarios {
  with_server(() => {
    Class { path, speaker, amber, dusk, .. } = calm_class()
    expect refusal(invite(amber, path, "Blue")) == "409 in_office"
    to_coral = invite(amber, path, "Coral")
    expect to_coral.status() == 201
    expect refusal(invite(amber, path, "Coral")) == "409 already_invited"

    from_dusk = invite(dusk, path, "Amber")
    expect refusal(take_up(amber, path, from_dusk)) == "409 already_committed"
    expect turn_down(amber, path, to_coral).status() == 204
    expect take_up(amber, path, from_dusk).status() == 200
    expect refusal(invite(amber, path, "Coral")) == "409 already_committed"
    expect refusal(invite(amber, path, "Blue")) == "409 in_office"
    expect refusal(turn_down(dusk, path, from_dusk)) == "409 already_accepted"
    expect refusal(invite(dusk, path, "Amber")) == "409 already_invited"

    expect refusal(invite(amber, path, "Amber")) == "400 no_such_party"
    expect refusal(speaker.get("{path}/invitations")) == "403 leaders_only"
  })
}

test "a party that has accepted can still be invited, and nobody else learns why it declines"
    with scenarios {
  with_server(() => {
    Class { path, speaker, amber, coral, elm, .. } = calm_class()
    from_amber = invite(amber, path, "Coral")
    expect take_up(coral, path, from_amber).status() == 200
    from_elm = invite(elm, path, "Coral")
    expect from_elm.status() == 201
    expect refusal(take_up(coral, path, from_elm)) == "409 already_committed"
    expect invitations_of(elm, path) == ["Elm Coral open"]
    expect turn_down(elm, path, from_amber).status() == 404
    expect take_up(elm, path, from_amber).status() == 404
    expect refusal(take_up(amber, path, invite(elm, path, "Amber"))) == "409 already_committed"

    kill()
    start([])
    expect invitations_of(coral, path) == ["Amber Coral accepted", "Elm Coral open"]
    expect night(speaker, path) == "falls 11-19: Amber [Coral]"
    monday = elm.get("{path}/sittings/monday")
    expect promises_in(monday) == ["Coral Amber 1 no kept"] and not monday.contains("Elm")
  })
}

test "either side ends an open invitation, which may then be sent again" with scenarios {
  with_server(() => {
    Class { path, amber, coral, .. } = calm_class()
    for leader in [amber, coral] {
      sent = invite(amber, path, "Coral")
      expect turn_down(leader, path, sent).status() == 204
      expect take_up(coral, path, sent).status() == 404
    }

    expect invite(amber, path, "Coral").status() == 201
    expect invite(coral, path, "Amber").status() == 201
    expect invitations_of(amber, path) == ["Amber Coral open", "Coral Amber open"]
  })
}

test "an invitation needs a leader, another party and a chamber in session" with scenarios {
  with_server(() => {
    Class { path, speaker, amber, blue, coral, .. } = gather()
    expect refusal(invite(amber, path, "Coral")) == "409 not_in_session"
    expect speaker.post("{path}/opening", `{"seed":1}`).status() == 200
    expect refusal(invite(speaker, path, "Coral")) == "403 leaders_only"
    for party in ["Blue", "Fawn"] {
      expect refusal(invite(blue, path, party)) == "400 no_such_party"
    }

    sent = invite(amber, path, "Coral")
    expect refusal(take_up(speaker, path, sent)) == "403 leaders_only"
    expect refusal(turn_down(speaker, path, sent)) == "403 leaders_only"
    expect call_sitting(speaker, path, "monday").status() == 201
    expect take_up(coral, path, sent).status() == 404 and stored_rows("invitations").is_empty()

    wait(6 * 24h)
    expect refusal(invite(amber, path, "Coral")) == "409 not_in_session"
    expect invitations_of(amber, path).is_empty()
  })
}

test "invitations don't count toward the ten offers" with scenarios {
  with_server(() => {
    Class { path, amber, .. } = calm_class()
    expect invite(amber, path, "Coral").status() == 201
    for i in 0..10 {
      party = if i < 9 { "Coral" } else { "Dusk" }
      expect offer(amber, path, party, 1 + i % 9 / 3, 1 + i % 3).status() == 201
    }

    expect invite(amber, path, "Dusk").status() == 201
  })
}

test "a party that's pulled three ways at once goes just one way" with scenarios {
  with_server(() => {
    Class { path, amber, blue, coral, .. } = calm_class()
    sent = [invite(amber, path, "Coral"), invite(blue, path, "Coral")]
    replies = simulate(only: [], () => tasks.map_index(3, i => {
      if i < 2 { take_up(coral, path, sent[i]) } else { invite(coral, path, "Elm") }
    }))

    expect replies.filter(reply => reply.status() > 201).map(reply => refusal(reply))
      == ["409 already_committed", "409 already_committed"]
  })
}

test "an invitation that's withdrawn as it's accepted is one or the other" with scenarios {
  with_server(() => {
    Class { path, amber, coral, .. } = calm_class()
    sent = invite(amber, path, "Coral")
    statuses = simulate(only: [], () => tasks.map_index(2, i => {
      reply = if i == 0 { take_up(coral, path, sent) } else { turn_down(amber, path, sent) }
      reply.status()
    }))

    left = invitations_of(amber, path)
    expect (statuses == [200, 409] and left == ["Amber Coral accepted"])
      or (statuses == [404, 204] and left.is_empty())
  })
}

fn agree(host: TestClient, guest: TestClient, path: Str) {
  party = guest.get(path).text_at("your_party")
  expect take_up(guest, path, invite(host, path, party)).status() == 200
}

fn promises_in(summary: Reply) -> List<Text> {
  List.filled_by(summary.int_at("promises.size"), at => {
    fields = ["by", "to", "question", "vote", "verdict"]
    fields.map(field => summary.json_at("promises.{at}.{field}").replace(`"`, "")).join(" ")
  })
}

// Their whip on tonight's vote of confidence, on which the paper and the forecast have to agree.
fn confidence_whip(leader: TestClient, path: Str) -> Text {
  paper = leader.get("{path}/paper")
  forecast = leader.get("{path}/questions/{paper.int_at("confidence.number")}/forecast")
  expect forecast.text_at("ballots.0.whip") == paper.text_at("confidence.your_whip")
  paper.text_at("confidence.your_whip")
}

test "an accepted invitation sets both sides' whips on confidence, and on nothing else"
    with scenarios {
  with_server(() => {
    Class { path, amber, blue, coral, dusk, elm, .. } = calm_class()
    agree(blue, amber, path)
    agree(dusk, coral, path)
    expect invite(elm, path, "Coral").status() == 201
    leaders = [amber, blue, coral, dusk, elm]
    expect leaders.map(leader => confidence_whip(leader, path))
      == ["aye", "aye", "no", "no", "free"]
    expect leaders.map(leader => leader.get("{path}/paper").text_at("bills.1.your_whip"))
      == ["free", "aye", "free", "free", "free"]

    for leader in [coral, dusk] { expect whip(leader, path, 1, "abstain").status() == 200 }
    expect leaders.map(leader => leader.get("{path}/paper").json_at("confidence.breaks_promise"))
      == ["false", "false", "true", "false", "false"]
    expect coral.get("{path}/paper").json_at("bills.0.breaks_promise") == "false"
  })
}

test "invitations' promises come after those of deals, and the oldest comes first" with scenarios {
  with_server(() => {
    Class { path, speaker, amber, blue, coral, dusk, elm } = calm_class()
    older = invite(amber, path, "Coral")
    agree(blue, elm, path)
    expect invite(dusk, path, "Coral").status() == 201
    expect take_up(coral, path, older).status() == 200

    // The challenger and its guest then each promise the other an aye.
    expect accept(coral, path, offer(amber, path, "Coral", 1, 1)).status() == 200
    expect confidence_whip(amber, path) == "aye" and confidence_whip(coral, path) == "aye"
    loyalty = speaker.get("{path}/members").int_at("20.loyalty")
    expect promises_in(call_sitting(speaker, path, "monday")) == [
      "Amber Coral 1 aye kept",
      "Coral Amber 1 aye kept",
      "Coral Amber 1 no broken",
      "Elm Blue 1 aye kept",
    ]

    members = speaker.get("{path}/members")
    expect members.text_at("20.party") == "Coral" and members.int_at("20.loyalty") == loyalty - 3
  })
}

test "an acceptance that races the sitting either counts or is refused" with scenarios {
  with_server(() => {
    Class { path, speaker, amber, coral, .. } = calm_class()
    sent = invite(amber, path, "Coral")
    replies = simulate(only: [], () => tasks.map_index(2, i => {
      if i == 0 { take_up(coral, path, sent) } else { call_sitting(speaker, path, "monday") }
    }))

    counted = promises_in(replies[1]) == ["Coral Amber 1 no kept"]
    expect replies[0].status() == if counted { 200 } else { 404 }
    expect invitations_of(coral, path).is_empty()
  })
}

fn whip_on_confidence(leader: TestClient, path: Str, told: Str) {
  question = leader.get("{path}/paper").int_at("confidence.number")
  expect whip(leader, path, question, told).status() == 200
}

// Holds today's sitting, and says how the vote of confidence went and who is then in office, on
// which the summary and the standings have to agree.
fn night(speaker: TestClient, path: Str) -> Text {
  summary = call_sitting(speaker, path, speaker.get("{path}/paper").text_at("day"))
  survived = summary.json_at("confidence.survived") == "true"
  leader = summary.text_at(if survived { "confidence.government" } else { "confidence.successor" })
  partners = summary.json_at("confidence.partners")
  standings = speaker.get("{path}/standings")
  expect standings.text_at("government") == leader and standings.json_at("partners") == partners

  (ayes, noes) = (summary.int_at("confidence.tally.ayes"), summary.int_at("confidence.tally.noes"))
  "{if survived { "survives" } else { "falls" }} {ayes}-{noes}: {leader} {partners.replace(`"`, "")}"
}

// One part of each party's score, in the order of joining.
fn points(viewer: TestClient, path: Str, part: Str) -> List<Int> {
  standings = viewer.get("{path}/standings")
  List
    .filled_by(5, at => at)
    .sorted_by(at => standings.text_at("parties.{at}.party"))
    .map(at => standings.int_at("parties.{at}.score.{part}"))
}

// Blue has invited Amber and Coral, and only Amber has accepted. Dusk is against them.
fn courted_class() -> Class {
  class = calm_class()
  agree(class.blue, class.amber, class.path)
  expect invite(class.blue, class.path, "Coral").status() == 201
  whip_on_confidence(class.dusk, class.path, "no")
  class
}

test "a partner stays all week without another invitation, and scores each night" with scenarios {
  with_server(() => {
    Class { path, speaker, amber, blue, coral, dusk, elm } = courted_class()
    expect speaker.get("{path}/standings").json_at("partners") == "[]"
    expect night(speaker, path) == "survives 20-11: Blue [Amber]"
    expect promises_in(elm.get("{path}/sittings/monday")) == ["Amber Blue 1 aye kept"]
    expect points(speaker, path, "office") == [10, 15, 0, 0, 0]

    expect [amber, blue, coral, dusk, elm].all(leader => invitations_of(leader, path).is_empty())
    expect confidence_whip(amber, path) == "aye" and confidence_whip(coral, path) == "free"
    for _ in 0..4 { expect night(speaker, path) == "survives 20-0: Blue [Amber]" }
    expect points(speaker, path, "office") == [80, 120, 0, 0, 0]
  })
}

test "a party that breaks its promise to the government doesn't join it" with scenarios {
  with_server(() => {
    Class { path, speaker, amber, .. } = courted_class()
    whip_on_confidence(amber, path, "abstain")
    expect night(speaker, path) == "survives 11-11: Blue []"
    expect points(speaker, path, "office") == [0, 15, 0, 0, 0]
    expect points(speaker, path, "promises") == [-30, 0, 0, 0, 0]
  })
}

test "a partner leaves by any other whip, and keeps its points and its good name" with scenarios {
  with_server(() => {
    Class { path, speaker, amber, .. } = courted_class()
    expect night(speaker, path) == "survives 20-11: Blue [Amber]"
    whip_on_confidence(amber, path, "free")
    expect night(speaker, path) == "survives 11-0: Blue []"
    expect points(speaker, path, "office") == [10, 30, 0, 0, 0]
    expect points(speaker, path, "promises") == [0, 0, 0, 0, 0]

    // An aye doesn't bring it back, and Monday's summary is as it was.
    whip_on_confidence(amber, path, "aye")
    expect night(speaker, path) == "survives 20-0: Blue []"
    expect amber.get("{path}/sittings/monday").json_at("confidence.partners") == `["Amber"]`
  })
}

test "the government can't invite its partner, and lists new ones in the order of joining"
    with scenarios {
  with_server(() => {
    Class { path, speaker, amber, blue, coral, dusk, elm } = calm_class()
    agree(blue, coral, path)
    expect night(speaker, path) == "survives 21-0: Blue [Coral]"
    expect refusal(invite(blue, path, "Coral")) == "409 in_office"
    expect refusal(invite(coral, path, "Blue")) == "409 in_office"
    expect invite(dusk, path, "Coral").status() == 201

    for guest in [elm, amber] { agree(blue, guest, path) }
    expect night(speaker, path) == "survives 41-0: Blue [Amber,Coral,Elm]"
  })
}

test "invitations and partnerships outlast their leaders' accounts" with scenarios {
  with_server(() => {
    Class { path, speaker, amber, blue, .. } = calm_class()
    sent = invite(blue, path, "Amber")
    expect blue.delete("/me").status() == 204
    wait(1m)
    expect take_up(amber, path, sent).status() == 200 and amber.delete("/me").status() == 204
    wait(1m)
    for _ in 0..2 { expect night(speaker, path) == "survives 20-0: Blue [Amber]" }
  })
}

test "a challenger takes office with its partner, and they score from the next night"
    with scenarios {
  with_server(() => {
    Class { path, speaker, amber, coral, .. } = calm_class()
    agree(amber, coral, path)
    expect night(speaker, path) == "falls 11-19: Amber [Coral]"
    expect points(speaker, path, "office") == [0, 0, 0, 0, 0]
    expect night(speaker, path) == "survives 19-0: Amber [Coral]"
    expect points(speaker, path, "office") == [15, 0, 10, 0, 0]
  })
}

test "a challenger that doesn't whip no forms no coalition, and breaks no promise" with scenarios {
  with_server(() => {
    Class { path, speaker, amber, coral, elm, .. } = calm_class()
    agree(amber, coral, path)
    whip_on_confidence(amber, path, "abstain")
    whip_on_confidence(elm, path, "no")
    expect night(speaker, path) == "falls 11-21: Dusk []"
    expect promises_in(elm.get("{path}/sittings/monday")) == ["Coral Amber 1 no kept"]
    expect points(speaker, path, "promises") == [0, 0, 0, 0, 0]
  })
}

test "office goes to the coalition with the most seats, of those that kept their word"
    with scenarios {
  with_server(() => {
    Class { path, speaker, amber, coral, dusk, elm, .. } = calm_class()
    agree(amber, dusk, path)
    agree(coral, elm, path)
    if each(true, false) {
      expect night(speaker, path) == "falls 11-41: Coral [Elm]"
    } else {
      whip_on_confidence(elm, path, "abstain")
      expect night(speaker, path) == "falls 11-30: Amber [Dusk]"
      expect points(speaker, path, "promises") == [0, 0, 0, 0, -30]
    }
  })
}

test "of two coalitions with as many seats, the larger challenger's wins" with scenarios {
  with_server(() => {
    // The parties have 7, 9, 8, 10 and 8 seats, and Dusk governs.
    Class { path, speaker, amber, blue, coral, elm, .. } = calm_class(seed: 10)
    agree(amber, blue, path)
    agree(coral, elm, path)
    expect night(speaker, path) == "falls 10-32: Coral [Elm]"
  })
}

test "a partner may join a challenger, or break that promise and stay" with scenarios {
  with_server(() => {
    Class { path, speaker, amber, coral, .. } = courted_class()
    expect night(speaker, path) == "survives 20-11: Blue [Amber]"
    agree(coral, amber, path)
    if each(true, false) {
      expect night(speaker, path) == "falls 11-19: Coral [Amber]"
      expect points(speaker, path, "office") == [10, 15, 0, 0, 0]
      expect points(speaker, path, "promises") == [0, 0, 0, 0, 0]
    } else {
      whip_on_confidence(amber, path, "aye")
      expect night(speaker, path) == "survives 20-10: Blue [Amber]"
      expect points(speaker, path, "office") == [20, 30, 0, 0, 0]
      expect points(speaker, path, "promises") == [-30, 0, 0, 0, 0]
    }
  })
}

test "a partner may lead the challenge, and the other partners go out with the government"
    with scenarios {
  with_server(() => {
    Class { path, speaker, amber, blue, coral, dusk, elm } = calm_class()
    for guest in [amber, coral] { agree(blue, guest, path) }
    expect night(speaker, path) == "survives 30-0: Blue [Amber,Coral]"
    for guest in [elm, dusk] { agree(amber, guest, path) }
    expect confidence_whip(amber, path) == "no" and confidence_whip(coral, path) == "aye"
    expect night(speaker, path) == "falls 21-31: Amber [Dusk,Elm]"
    expect points(speaker, path, "office") == [10, 15, 10, 0, 0]
  })
}
