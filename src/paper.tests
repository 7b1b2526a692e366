// Question 2 is a bill by party 0.
fn with_bill() -> Paper {
  var paper = Paper.first()
  _ = paper.table_bill(0, "Fresh Air", [:free_buses, :wind_farms])
  paper
}

// Returns "" if the amendment is tabled.
fn refusal_of(edit paper: Paper, mover: PartyId, bill: Number, change: Change) -> Text {
  _ = paper.table_amendment(mover, bill, change) catch e { return "{e.status} {e.log_tag()}" }
  ""
}

test "an amendment has to fit the bill as it was tabled" {
  var paper = with_bill()
  expect refusal_of(edit paper, 1, 2, :strike(:green_belt)) == "409 no_such_clause"
  expect refusal_of(edit paper, 1, 2, :add(:new_motorway)) == "409 topic_covered"
  expect refusal_of(edit paper, 1, 2, :replace(:free_buses, :green_belt)) == "400 off_topic"
  expect refusal_of(edit paper, 1, 2, :replace(:free_buses, :free_buses)) == "400 off_topic"
  expect paper.table_amendment(1, 1, :add(:green_belt)) fails error.Error { status: 404, .. }
  expect paper == with_bill()

  expect paper.table_amendment(1, 2, :add(:green_belt)) == 3
  expect refusal_of(edit paper, 2, 2, :add(:green_belt)) == "409 already_tabled"
  expect refusal_of(edit paper, 2, 2, :strike(:green_belt)) == "409 no_such_clause"
}

test "each day a party has one bill and three amendments" {
  var paper = with_bill()
  expect paper.table_bill(0, "Again", [:green_belt]) fails error.Error { status: 409, .. }
  expect paper.table_bill(1, "Ours", [:green_belt]) == 3
  expect refusal_of(edit paper, 1, 2, :strike(:free_buses)) == ""
  expect refusal_of(edit paper, 1, 2, :strike(:wind_farms)) == ""
  expect refusal_of(edit paper, 1, 3, :add(:wind_farms)) == ""
  expect refusal_of(edit paper, 1, 3, :add(:free_buses)) == "409 too_many_amendments"
  expect refusal_of(edit paper, 0, 3, :add(:free_buses)) == ""
}

test "a bill that's removed takes its amendments, and no number is used again" {
  var paper = with_bill()
  _ = paper.table_amendment(1, 2, :strike(:free_buses))
  _ = paper.table_amendment(1, 2, :strike(:wind_farms))
  paper.remove(3)
  expect paper.has(2) and not paper.has(3) and paper.has(4)
  paper.remove(2)
  expect not paper.has(2) and not paper.has(4)
  expect paper.remove(2) fails error.Error { status: 404, .. }
  expect paper.remove(1) fails error.Error { status: 409, .. }
  expect paper.table_bill(0, "Politer", [:free_buses]) == 5
  expect paper.next() == Paper { day: :tuesday, confidence: 6, last_number: 6 }
}

test "a mover withdraws their own business, but not from under a rival's amendment" {
  var paper = with_bill()
  expect paper.table_amendment(0, 2, :strike(:free_buses)) == 3
  expect paper.table_amendment(1, 2, :strike(:wind_farms)) == 4
  tabled = copy paper
  expect paper.withdraw(0, 5) fails error.Error { status: 404, .. }
  expect paper.withdraw(0, each(1, 2)) fails error.Error { status: 409, .. }
  expect paper.withdraw(0, 4) fails error.Error { status: 403, .. }
  expect paper.withdraw(1, each(2, 3)) fails error.Error { status: 403, .. }
  expect paper == tabled

  paper.withdraw(1, 4)
  expect paper.has_all([2, 3]) and not paper.has(4)
  paper.withdraw(0, 2)
  expect paper == Paper { ..Paper.first(), last_number: 4 }
}

test "a change leaves the bill's other clauses alone" {
  bill: List<Clause> = [:free_buses, :wind_farms]
  expect Change.add(:green_belt).applied_to(bill) == [:free_buses, :wind_farms, :green_belt]
  expect Change.strike(:free_buses).applied_to(bill) == [:wind_farms]
  expect Change.replace(:free_buses, :park_and_ride).applied_to(bill)
    == [:wind_farms, :park_and_ride]
}
