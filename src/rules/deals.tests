test "only a leader gives their word, and nobody takes it back" {
  user = each(everyone)
  accepted = Deal { ..ann_to_bo, is_accepted: true }
  another = Deal { ..ann_to_bo, asked: Promise { ..ann_to_bo.asked, question: 1 } }
  expect is_allowed(user, state => put_deal(edit state, "new", another)) == (user == "ann")
  expect is_allowed(user, state => put_deal(edit state, "open", accepted)) == (user == "bo")
  expect not is_allowed(user, state => put_deal(edit state, "new", Deal {
    ..another,
    is_accepted: true,
  }))

  expect not is_allowed(user, state => put_deal(edit state, "struck", ann_to_bo))

  altered = Deal { ..accepted, offered: Promise { ..ann_to_bo.offered, vote: :no } }
  expect not is_allowed(user, state => put_deal(edit state, "open", altered))
  expect not is_allowed(user, state => state.deals.remove(("c", "struck")))
  expect is_allowed(user, state => state.deals.remove(("c", "open")))
    == (user == "ann" or user == "bo")
}

test "two parties can't make the same deal twice" {
  var before = in_session()
  before.deals.remove(("c", each("open", "struck")))
  (user, again) =
    each(("ann", ann_to_bo), ("bo", Deal { offered: ann_to_bo.asked, asked: ann_to_bo.offered }))
  expect broken_rule(before, user, state => put_deal(edit state, "new", again))
    == "two parties can't make the same deal twice"
}

test "the speaker's ruling ends the whips and deals on that question, and no others" {
  (user, question) = (each(everyone), each(2, 3))
  ends_deal = is_allowed(user, state => {
    change_paper(edit state, business => business.remove(question))
    state.deals.remove(("c", "struck"))
  })

  lifts_whip = is_allowed(user, state => {
    change_paper(edit state, business => business.remove(question))
    state.whips.remove(("c", 0, 2))
  })

  expect ends_deal == (user == "tess") and lifts_whip == (user == "tess" and question == 2)
}

test "a withdrawal ends the whips and open offers on that question, but no accepted deal" {
  var before = in_session()
  before.whips.put(("c", 0, 3), Private("c", Whip.no))
  for question in [2, 3] {
    put_deal(edit before, "about {question}", Deal {
      offered: Promise { by: 0, to: 2, question, vote: :no },
      asked: Promise { by: 2, to: 0, question: 1, vote: :no },
    })
  }

  (question, ended) = (each(2, 3), each("about 2", "about 3", "struck"))
  refused = broken_rule(before, "bo", state => {
    change_paper(edit state, business => business.withdraw(1, 3))
    state.whips.remove(("c", 0, question))
    state.deals.remove(("c", ended))
  })

  expect (refused is none) == (question == 3 and ended == "about 3")
}

test "a ruling doesn't end a deal whose question had already left the paper" {
  var before = in_session()
  change_paper(edit before, business => {
    business.remove(3)
    expect business.table_bill(2, "Ours", [:green_belt]) == 4
  })

  question = each(2, 4)
  refused = broken_rule(before, "tess", state => {
    change_paper(edit state, business => business.remove(question))
    state.deals.remove(("c", "struck"))
  })

  expect (refused is none) == (question == 2)
}
