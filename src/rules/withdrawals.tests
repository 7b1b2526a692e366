test "a withdrawal breaks its mover's promises about what goes" {
  var before = in_session()
  (own, rival) = (Promise { ..ann_to_bo.asked, question: 3 }, ann_to_bo.offered)
  (offered, asked) = each((own, rival), (rival, own))
  put_deal(edit before, "struck", Deal { offered, asked, is_accepted: true })
  expect broken_rule(
    before,
    "bo",
    state => change_paper(edit state, business => business.withdraw(1, 3)),
  ) == "a withdrawal breaks its mover's promises about what goes"
}

test "only its maker's withdrawal of its question breaks a promise before the sitting" {
  var before = in_session()
  (user, withdraws, maker, question) = (each(everyone), each(false, true), each(0, 1), each(2, 3))
  var struck = Deal {
    offered: Promise { by: 0, to: 1, question, vote: :no },
    asked: Promise { by: 1, to: 0, question, vote: :no },
    is_accepted: true,
  }

  put_deal(edit before, "struck", struck)
  if maker == 0 {
    struck.offered.is_broken_by_withdrawal = true
  } else {
    struck.asked.is_broken_by_withdrawal = true
  }

  refused = broken_rule(before, user, state => {
    if withdraws { change_paper(edit state, business => business.remove(3)) }
    put_deal(edit state, "struck", struck)
  })

  expect (refused is none) == (user == "bo" and withdraws and maker == 1 and question == 3)
}

test "no offer begins with a broken promise, and nobody mends one" {
  var broken = Deal { ..ann_to_bo, offered: Promise { ..ann_to_bo.offered, vote: :no } }
  mended = Deal { ..broken, is_accepted: true }
  if each(true, false) {
    broken.offered.is_broken_by_withdrawal = true
  } else {
    broken.asked.is_broken_by_withdrawal = true
  }

  expect not is_allowed("ann", state => put_deal(edit state, "new", broken))

  var before = in_session()
  put_deal(edit before, "struck", Deal { ..broken, is_accepted: true })
  expect broken_rule(before, each(everyone), state => put_deal(edit state, "struck", mended))
    is not none
}
