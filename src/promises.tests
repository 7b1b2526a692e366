// Plays generated days of deals, withdrawals and rulings through the routes' own functions, and
// follows each promise with a plain model of README.md's rules.
import random { Rng }
import server/http { Response }
import server/saved_state
import ./access { Viewer }
import ./deal_routes { Offer, Term }
import ./division { Vote }
import ./paper { Paper }
import ./paper_routes { NewAmendment, NewBill }
import ./policy { Clause }
import ./state { State, in_session }
import ./nights { hold_sitting }
import ./week { pick }

const parties: List<Text> = ["Amber", "Blue", "Coral"]
const accounts: List<Text> = ["ann", "bo", "cy", "tess"]
const speaker = 3

// A bill has its own number as `bill`.
data Question { number: Int, bill: Int }

// `removed_by` is who took its question off the paper.
data Pledge { by: Int, term: Term, removed_by: Int? = none }

// `deals` has the two pledges of each accepted deal.
data Game {
  saved: State,
  questions: List<Question>,
  last_number: Int = 1,
  deals: List<List<Pledge>> = [],
}

// Returns none if the move is refused.
fn Game.send<E>(
  edit self,
  person: Int,
  move: fn(edit State, Viewer) -> Response fails E,
) -> Response? {
  var after = copy @saved, tx = saved_state.fake_tx(accounts[person], Moment.epoch())
  reply = move(edit after, access.writer_for(@saved, tx, "c")) catch _ { return none }
  saved_state.run_rules(@saved, after, edit tx)
  expect tx.broken_rule is none
  @saved = after
  reply
}

// It picks a question, and amends its bill. If that's the vote of confidence, it tables a new one.
fn Game.table_business(edit self, edit rng: Rng, party: Int) {
  bill = pick(edit rng, @questions).bill
  added = pick(edit rng, [Clause.no_homework, Clause.green_belt])  // Neither makes the other fall.
  _ = @send(party, (saved, viewer) => if bill == 1 {
    paper_routes.add_bill(edit saved, viewer, NewBill { title: "Buses", clauses: [:free_buses] })
  } else {
    paper_routes.add_amendment(edit saved, viewer, NewAmendment { bill, change: :add(added) })
  }) else return

  @last_number += 1
  @questions.push(Question {
    number: @last_number,
    bill: if bill == 1 { @last_number } else { bill },
  })
}

fn Game.bargain(edit self, edit rng: Rng, party: Int, id: Str) {
  other = (party + rng.between(1, 2)) % 3
  we = Term { question: pick(edit rng, @questions).number, vote: pick(edit rng, Vote.all) }
  they = Term { question: pick(edit rng, @questions).number, vote: pick(edit rng, Vote.all) }
  offer = Offer { party: parties[other], we, they }
  _ = @send(party, (saved, viewer) => deal_routes.make_offer(edit saved, viewer, id, offer))
    else return
  if rng.below(4) == 0 { return }

  expect @send(other, (saved, viewer) => deal_routes.accept_offer(edit saved, viewer, id))
    is not none
  @deals.push([Pledge { by: party, term: we }, Pledge { by: other, term: they }])
}

fn Game.remove(edit self, person: Int, number: Int) {
  _ = @send(person, (saved, viewer) => paper_routes.remove_question(edit saved, viewer, number))
    else return
  gone = @questions
    .filter(asked => asked.number == number or asked.bill == number)
    .map(asked => asked.number)
  @questions.retain(asked => not gone.has(asked.number))
  for edit pledges in @deals {
    for edit pledge in pledges {
      if gone.has(pledge.term.question) { pledge.removed_by = person }
    }
  }

  @deals.retain(pledges => pledges.all(pledge => pledge.removed_by != speaker))
}

// Nobody gives a whip, so each party keeps its first promise on a question.
fn verdict(pledge: Pledge, pledges: [Pledge]) -> Text {
  if pledge.removed_by is some(mover) {
    return if mover == pledge.by { "broken" } else { "lapsed" }
  }

  first = pledges.first_where(
    other => other.by == pledge.by and other.term.question == pledge.term.question
  )
  if first?.term == pledge.term { "kept" } else { "broken" }
}

test "a withdrawal breaks all of its mover's promises about what goes, and nobody else's" (
  seed: Int,
) {
  var rng = random.new(seed)
  var game = Game { saved: in_session(), questions: [Question { number: 1, bill: 1 }] }
  game.saved.clear_day("c")
  game.saved.save_paper("c", Paper { ..Paper.first(), day: :tuesday })
  for turn in 0..rng.between(10, 80) {
    party = rng.below(3)
    match rng.below(7) {
      0 | 1 => game.table_business(edit rng, party)
      2 | 3 => game.bargain(edit rng, party, turn.zero_pad(2))
      4 | 5 => game.remove(rng.below(4), pick(edit rng, game.questions).number)

      // Accepting a deal again mends nothing.
      else => _ = game.send(party, (saved, viewer) => {
        for (id, deal) in viewer.own_deals(saved) {
          if deal.is_accepted and deal.asked.by == party {
            _ = deal_routes.accept_offer(edit saved, viewer, id)
          }
        }

        http.empty(204)
      })
    }
  }

  pledges = game.deals.flat_map(pair => pair)
  expect hold_sitting(edit game.saved).promises
      .map(judged => "{judged.promise.by} {judged.promise.question} {judged.verdict}")
    == pledges.map(pledge => "{pledge.by} {pledge.term.question} {verdict(pledge, pledges)}")
}

test "a withdrawal that an earlier release saved as breaking no promise costs nothing, even after another" {
  // Amber has promised an aye on 3, which is gone, for Blue's aye on 2.
  var game = Game { saved: in_session(), questions: [] }
  var business = Paper { ..Paper.first(), day: :tuesday }
  _ = business.table_bill(0, "Buses", [:free_buses])
  business.withdraw(0, business.table_amendment(0, 2, :add(:no_homework)))
  game.saved.save_paper("c", business)

  game.remove(0, 2)
  expect hold_sitting(edit game.saved).promises.map(judged => judged.verdict) == [:lapsed, :lapsed]
}
