// Who is in office after each vote of confidence, and what they score for it.
import server/scenarios { TestClient, wait }
import ./classroom {
  Class, agree, calm_class, confidence_whip, invitations_of, invite, night, points, promises_in,
  refusal, take_up, whip, with_server,
}

fn whip_on_confidence(leader: TestClient, path: Str, told: Str) {
  question = leader.get("{path}/paper").int_at("confidence.number")
  expect whip(leader, path, question, told).status() == 200
}

// Blue has invited Amber and Coral, and only Amber has accepted. Dusk is against them.
fn courted_class() -> Class {
  class = calm_class()
  agree(class.bo, class.ann, class.path)
  expect invite(class.bo, class.path, "Coral").status() == 201
  whip_on_confidence(class.dee, class.path, "no")
  class
}

test "a partner stays all week without another invitation, and scores each night" with scenarios {
  with_server(() => {
    Class { path, tess, ann, bo, cy, dee, eve, .. } = courted_class()
    expect tess.get("{path}/standings").json_at("partners") == "[]"
    expect night(tess, path) == "survives 20-11: Blue [Amber]"
    expect promises_in(eve.get("{path}/sittings/monday")) == ["Amber Blue 1 aye kept"]
    expect points(tess, path, "office") == [10, 15, 0, 0, 0]

    expect [ann, bo, cy, dee, eve].all(leader => invitations_of(leader, path).is_empty())
    expect confidence_whip(ann, path) == "aye" and confidence_whip(cy, path) == "free"
    for _ in 0..4 { expect night(tess, path) == "survives 20-0: Blue [Amber]" }
    expect points(tess, path, "office") == [80, 120, 0, 0, 0]
  })
}

test "a party that breaks its promise to the government doesn't join it" with scenarios {
  with_server(() => {
    Class { path, tess, ann, .. } = courted_class()
    whip_on_confidence(ann, path, "abstain")
    expect night(tess, path) == "survives 11-11: Blue []"
    expect points(tess, path, "office") == [0, 15, 0, 0, 0]
    expect points(tess, path, "promises") == [-30, 0, 0, 0, 0]
  })
}

test "a partner leaves by any other whip, and keeps its points and its good name" with scenarios {
  with_server(() => {
    Class { path, tess, ann, .. } = courted_class()
    expect night(tess, path) == "survives 20-11: Blue [Amber]"
    whip_on_confidence(ann, path, "free")
    expect night(tess, path) == "survives 11-0: Blue []"
    expect points(tess, path, "office") == [10, 30, 0, 0, 0]
    expect points(tess, path, "promises") == [0, 0, 0, 0, 0]

    // An aye doesn't bring it back, and Monday's summary is as it was.
    whip_on_confidence(ann, path, "aye")
    expect night(tess, path) == "survives 20-0: Blue []"
    expect ann.get("{path}/sittings/monday").json_at("confidence.partners") == `["Amber"]`
  })
}

test "the government can't invite its partner, and lists new ones in the order of joining"
    with scenarios {
  with_server(() => {
    Class { path, tess, ann, bo, cy, dee, eve, .. } = calm_class()
    agree(bo, cy, path)
    expect night(tess, path) == "survives 21-0: Blue [Coral]"
    expect refusal(invite(bo, path, "Coral")) == "409 in_office"
    expect refusal(invite(cy, path, "Blue")) == "409 in_office"
    expect invite(dee, path, "Coral").status() == 201

    for guest in [eve, ann] { agree(bo, guest, path) }
    expect night(tess, path) == "survives 41-0: Blue [Amber,Coral,Elm]"
  })
}

test "invitations and partnerships outlast their leaders' accounts" with scenarios {
  with_server(() => {
    Class { path, tess, ann, bo, .. } = calm_class()
    sent = invite(bo, path, "Amber")
    expect bo.delete("/me").status() == 204
    wait(1m)
    expect take_up(ann, path, sent).status() == 200 and ann.delete("/me").status() == 204
    wait(1m)
    for _ in 0..2 { expect night(tess, path) == "survives 20-0: Blue [Amber]" }
  })
}

test "a challenger takes office with its partner, and they score from the next night"
    with scenarios {
  with_server(() => {
    Class { path, tess, ann, cy, .. } = calm_class()
    agree(ann, cy, path)
    expect night(tess, path) == "falls 11-19: Amber [Coral]"
    expect points(tess, path, "office") == [0, 0, 0, 0, 0]
    expect night(tess, path) == "survives 19-0: Amber [Coral]"
    expect points(tess, path, "office") == [15, 0, 10, 0, 0]
  })
}

test "a challenger that doesn't whip no forms no coalition, and breaks no promise" with scenarios {
  with_server(() => {
    Class { path, tess, ann, cy, eve, .. } = calm_class()
    agree(ann, cy, path)
    whip_on_confidence(ann, path, "abstain")
    whip_on_confidence(eve, path, "no")
    expect night(tess, path) == "falls 11-21: Dusk []"
    expect promises_in(eve.get("{path}/sittings/monday")) == ["Coral Amber 1 no kept"]
    expect points(tess, path, "promises") == [0, 0, 0, 0, 0]
  })
}

test "office goes to the coalition with the most seats, of those that kept their word"
    with scenarios {
  with_server(() => {
    Class { path, tess, ann, cy, dee, eve, .. } = calm_class()
    agree(ann, dee, path)
    agree(cy, eve, path)
    if each(true, false) {
      expect night(tess, path) == "falls 11-41: Coral [Elm]"
    } else {
      whip_on_confidence(eve, path, "abstain")
      expect night(tess, path) == "falls 11-30: Amber [Dusk]"
      expect points(tess, path, "promises") == [0, 0, 0, 0, -30]
    }
  })
}

test "of two coalitions with as many seats, the larger challenger's wins" with scenarios {
  with_server(() => {
    // The parties have 7, 9, 8, 10 and 8 seats, and Dusk governs.
    Class { path, tess, ann, bo, cy, eve, .. } = calm_class(seed: 10)
    agree(ann, bo, path)
    agree(cy, eve, path)
    expect night(tess, path) == "falls 10-32: Coral [Elm]"
  })
}

test "a partner may join a challenger, or break that promise and stay" with scenarios {
  with_server(() => {
    Class { path, tess, ann, cy, .. } = courted_class()
    expect night(tess, path) == "survives 20-11: Blue [Amber]"
    agree(cy, ann, path)
    if each(true, false) {
      expect night(tess, path) == "falls 11-19: Coral [Amber]"
      expect points(tess, path, "office") == [10, 15, 0, 0, 0]
      expect points(tess, path, "promises") == [0, 0, 0, 0, 0]
    } else {
      whip_on_confidence(ann, path, "aye")
      expect night(tess, path) == "survives 20-10: Blue [Amber]"
      expect points(tess, path, "office") == [20, 30, 0, 0, 0]
      expect points(tess, path, "promises") == [-30, 0, 0, 0, 0]
    }
  })
}

test "a partner may lead the challenge, and the other partners go out with the government"
    with scenarios {
  with_server(() => {
    Class { path, tess, ann, bo, cy, dee, eve, .. } = calm_class()
    for guest in [ann, cy] { agree(bo, guest, path) }
    expect night(tess, path) == "survives 30-0: Blue [Amber,Coral]"
    for guest in [eve, dee] { agree(ann, guest, path) }
    expect confidence_whip(ann, path) == "no" and confidence_whip(cy, path) == "aye"
    expect night(tess, path) == "falls 21-31: Amber [Dusk,Elm]"
    expect points(tess, path, "office") == [10, 15, 10, 0, 0]
  })
}

test "a partner that challenges the government, but whips aye, stays in office" with scenarios {
  with_server(() => {
    Class { path, tess, ann, bo, cy, .. } = calm_class(parties: 3)
    agree(bo, ann, path)
    expect night(tess, path) == "survives 20-0: Blue [Amber]"

    agree(ann, cy, path)
    expect whip(ann, path, 4, "aye").status() == 200
    expect night(tess, path) == "survives 20-10: Blue [Amber]"
    expect promises_in(tess.get("{path}/sittings/tuesday")) == ["Coral Amber 4 no kept"]
    expect points(tess, path, "promises") == [0, 0, 0]
    expect points(tess, path, "office") == [20, 30, 0]
  })
}
