test "a coalition takes both leaders' word, and nobody takes it back" {
  user = each(everyone)
  (accepted, another) =
    (Invitation { ..ann_to_cy, is_accepted: true }, Invitation { from: 1, to: 0 })
  expect is_allowed(user, state => put_invitation(edit state, "new", another)) == (user == "bo")
  expect is_allowed(user, state => put_invitation(edit state, "open", accepted)) == (user == "cy")
  expect is_allowed(user, state => state.invitations.remove(("c", "open")))
    == (user == "ann" or user == "cy")

  forged = Invitation { from: 0, to: 1, is_accepted: true }
  expect not is_allowed(user, state => put_invitation(edit state, each("new", "open"), forged))
  expect not is_allowed(user, state => put_invitation(edit state, "open", Invitation {
    ..accepted,
    from: 1,
  }))

  var agreed = in_session()
  put_invitation(edit agreed, "open", accepted)
  expect broken_rule(agreed, user, state => put_invitation(edit state, "open", ann_to_cy))
    is not none
  expect broken_rule(agreed, user, state => state.invitations.remove(("c", "open"))) is not none
}

test "no party is committed to two coalitions" {
  rule = "no party is committed to two coalitions"
  var before = in_session()
  put_invitation(edit before, "open", Invitation { ..ann_to_cy, is_accepted: true })
  for (id, to) in [("to ann", 0), ("to cy", 2)] {
    sent = Invitation { from: 1, to }
    expect broken_rule(before, "bo", state => put_invitation(edit state, id, sent)) is none
    put_invitation(edit before, id, sent)
  }

  (user, id, change) = each(
    ("cy", "new", Invitation { from: 2, to: 0 }),
    ("cy", "to cy", Invitation { from: 1, to: 2, is_accepted: true }),
    ("ann", "to ann", Invitation { from: 1, to: 0, is_accepted: true }),
  )
  expect broken_rule(before, user, state => put_invitation(edit state, id, change)) == rule
}
