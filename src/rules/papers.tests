test "leaders table their own business, and only they or the speaker remove it" {
  user = each(everyone)
  tables_bill = is_allowed(user, state => change_paper(edit state, business => {
    _ = business.table_bill(2, "Ours", [:green_belt])
  }))

  tables_amendment = is_allowed(user, state => change_paper(edit state, business => {
    _ = business.table_amendment(2, 2, :add(:green_belt))
  }))

  // Ann's bill would take Bo's amendment with it.
  question = each(2, 3)
  removes =
    is_allowed(user, state => change_paper(edit state, business => business.remove(question)))
  expect tables_bill == (user == "cy") and tables_amendment == (user == "cy")
  expect removes == (user == "tess" or (user == "bo" and question == 3))
  expect not is_allowed(user, state => state.papers.remove("c"))
}

test "a bill with no rival's amendment can be removed by its mover, and by no other leader" {
  var before = in_session()
  change_paper(edit before, business => {
    business.remove(3)
    if each(false, true) { _ = business.table_amendment(0, 2, :add(:green_belt)) }
  })

  user = each(everyone)
  refused =
    broken_rule(before, user, state => change_paper(edit state, business => business.remove(2)))
  expect (refused is none) == (user == "ann" or user == "tess")
}

test "a ruling or a withdrawal doesn't change the order of what's left" {
  var before = in_session()
  change_paper(edit before, business => {
    _ = business.table_bill(2, "Ours", [:green_belt])
    _ = business.table_amendment(2, 2, :add(:green_belt))
  })

  moves_bills = each(true, false)
  refused = broken_rule(before, each(everyone), state => change_paper(edit state, business => {
    if moves_bills { business.bills.reverse() } else { business.bills[0].amendments.reverse() }
  }))

  expect refused == "leaders table their own business, and only they or the speaker remove it"
}

test "a chamber's first paper is empty" {
  var forged = Paper.first()
  _ = forged.table_bill(0, "Not Ann's", [:night_curfew])
  expect broken_rule(gathering(), "tess", state => begin_session(edit state, Paper.first())) is none
  expect broken_rule(gathering(), "tess", state => begin_session(edit state, forged)) is not none
}

type Tampering = bill_text | amendment_text | mover | queue | old_number | day | confidence

test "what's been tabled keeps its words, its mover, its number and its turn" {
  tampering = each(Tampering.all)
  expect not is_allowed(
    each(everyone),
    state => change_paper(edit state, business => match tampering {
      :bill_text => business.bills[0].clauses = [:night_curfew]
      :amendment_text => business.bills[0].amendments[0].change = :strike(:wind_farms)
      :mover => business.bills[0].mover = 2
      :queue => {
        _ = business.table_amendment(2, 2, :add(:green_belt))
        business.bills[0].amendments.reverse()
      }
      :old_number => business.last_number -= 1
      :day => business.day = :friday
      :confidence => business.confidence = 2
    }),
  )
}
