// Plays generated weeks, and follows each with a plain model that's written from README.md's rules.
// The model calls none of the code that decides a vote.
import random { Rng }
import ./deal { Promise }
import ./division { Division, Vote, Whip }
import ./house { House, Member }
import ./orders { Orders }
import ./paper { Bill, Change, Paper }
import ./policy { Clause, Topic }
import ./score
import ./sitting { Outcome, TakenBill }

type Statutes = Map<Topic, Clause>

fn with_clauses(laws: Statutes, clauses: [Clause]) -> Statutes {
  var changed = copy laws
  for clause in clauses { changed[clause.topic] = clause }
  changed
}

fn mood(member: Member, laws: Statutes) -> Int {
  member.petitions.sum(
    petition => petition.strength * match laws.get(petition.clause.topic) {
      none => -1
      some(law) if law == petition.clause => 3
      some(law) if law.side is :compromise => 1
      some(_) => -3
    }
  )
}

// `morning` is the house before the sitting. The rest is what the model has worked out.
data Model {
  morning: House,
  given: Orders,
  laws: Statutes,
  broken: List<Int>,
  voted: Map<Int, Int>,
}

fn Model.whip(self, party: Int, question: Int, mover: Int) -> Text {
  if @given.whips.get((party, question)) is some(told) { return told.name }
  for promise in @given.promises {
    if promise.by == party and promise.question == question { return promise.vote.name }
  }

  if party == mover { "aye" } else { "free" }
}

// Checks each ballot, and returns the ayes less the noes.
fn Model.check(
  edit self,
  count: Division,
  question: Int,
  mover: Int,
  pressure_on: fn(Member) -> Int,
) -> Int {
  @voted[question] = mover
  expect count.ballots.size == @morning.members.size
  var margin = 0
  for seat, member in @morning.members {
    (told, pressure) = (@whip(member.party, question, mover), pressure_on(member))
    loyalty = max(0, member.starting_loyalty - 3 * @broken[member.party])
    wanted: Text = if pressure > 0 { "aye" } else if pressure < 0 { "no" } else { "abstain" }
    rebels = told != "free" and wanted != told and pressure.abs() > loyalty
    vote = if told == "free" or rebels { wanted } else { told }

    ballot = count.ballots[seat]
    expect ballot.vote.name == vote and ballot.is_rebellion() == rebels
    expect ballot.influences.pressure == pressure and ballot.influences.loyalty == loyalty
    margin += Int(vote == "aye") - Int(vote == "no")
  }

  expect count.ayes - count.noes == margin
  margin
}

fn Model.follow_bill(edit self, bill: Bill, taken: TakenBill) {
  laws = copy @laws
  var text = with_clauses(Statutes(), bill.clauses)
  for at, amendment in bill.amendments {
    var amended = copy text
    fits = match amendment.change {
      :add(clause) => not text.has(clause.topic)
      :strike(clause) | :replace(clause, _) => amended.swap_remove(clause.topic) == clause
    }

    if amendment.change is :add(clause) | :replace(_, clause) { amended[clause.topic] = clause }
    outcome = taken.amendments[at].outcome
    expect (outcome is :voted(_)) == fits
    if outcome is :voted(count) {
      (before, after) = (with_clauses(laws, text.values()), with_clauses(laws, amended.values()))
      margin = @check(
        count,
        amendment.number,
        amendment.mover,
        member => mood(member, after) - mood(member, before),
      )
      if margin > 0 { text = amended }
    }
  }

  expect (taken.outcome is :voted(_)) == (text.size > 0)
  if taken.outcome is :voted(count) {
    after = with_clauses(laws, text.values())
    if @check(count, bill.number, bill.mover, member => mood(member, after) - mood(member, laws))
        > 0 {
      @laws = after
    }
  }
}

fn pick<T: Copy>(edit rng: Rng, items: [T]) -> T {
  rng.choice(items) else panic("there's a choice")
}

// Three topics are few enough that amendments often collide.
fn table_business(edit rng: Rng, edit tonight: Paper, parties: Int) {
  clauses = Clause.all.filter(clause => clause.topic is :transport | :schools | :energy)
  for party in 0..rng.between(1, parties) {
    topics = rng.sample(Topic.all[..3], rng.between(1, 3))
    draft = topics.map(topic => pick(edit rng, clauses.filter(clause => clause.topic == topic)))
    _ = tonight.table_bill(party, "A bill", draft)
  }

  for _ in 0..40 {
    bill = pick(edit rng, tonight.bills)
    (old_clause, new_clause) = (pick(edit rng, bill.clauses), pick(edit rng, clauses))
    change = pick(edit rng, [
      Change.add(new_clause),
      Change.strike(old_clause),
      Change.replace(old_clause, new_clause),
    ])

    // Many don't fit.
    _ = tonight.table_amendment(rng.below(parties), bill.number, change) catch _ {}
  }
}

fn give_orders(edit rng: Rng, tonight: Paper, parties: Int) -> Orders {
  var given = Orders {}
  for question in tonight.confidence..=tonight.last_number {
    for party in 0..parties {
      if rng.below(2) == 0 { given.whips[(party, question)] = pick(edit rng, Whip.all) }
      if rng.below(10) == 0 {
        given.promises.push(Promise {
          by: party,
          to: (party + 1) % parties,
          question,
          vote: pick(edit rng, Vote.all),
        })
      }
    }
  }

  given
}

// Largest first, and then in the order that they joined.
fn line_of_succession(country: House) -> List<Int> {
  var line = List<Int>()
  for seats in reverse 7..=11 {
    for party in 0..country.parties.size {
      if country.members.count(member => member.party == party) == seats { line.push(party) }
    }
  }

  line
}

// What's left of each score, without office and promises, is ten times the average mood, rounded
// down.
fn check_scores(country: House, laws: Statutes, office: [Int], broken: [Int]) {
  for party in 0..country.parties.size {
    bench = country.members.filter(member => member.party == party)
    left = score.of(country, party).total - office[party] + 30 * broken[party]
    expect left * bench.size
      <= 10 * bench.sum(member => mood(member, laws))
      < (left + 1) * bench.size
  }
}

type FewParties = Int where 2 <= it <= 5

test "a week goes as the rules say" (seed: Int, parties: FewParties) {
  var rng = random.stream(seed, 99), country = house.elect(seed, parties), tonight = Paper.first()
  var laws = Statutes(), broken = List.filled(parties, 0)
  var office = List.filled(parties, 0), falls = 0
  line = line_of_succession(country)
  loop {
    table_business(edit rng, edit tonight, parties)
    given = give_orders(edit rng, tonight, parties)
    var model = Model { morning: country, given, laws, broken, voted: Map() }
    government = country.government
    record = sitting.hold(edit country, tonight, given)

    for at, bill in tonight.bills { model.follow_bill(bill, record.bills[at]) }
    laws = model.laws
    expect Set.of(record.laws) == Set.of(laws.values()) and record.laws.size == laws.size

    margin = model.check(
      record.confidence,
      tonight.confidence,
      government,
      member => mood(member, laws) - member.petitions.sum(petition => petition.strength),
    )
    expect (country.government == government) == (margin >= 0)
    if margin < 0 {
      falls += 1
    } else {
      office[government] += if tonight.day is :friday { 60 } else { 15 }
    }

    expect country.government == line[falls % parties]

    for promise in given.promises {
      mover = model.voted.get(promise.question) else continue
      if model.whip(promise.by, promise.question, mover) != promise.vote.name {
        broken[promise.by] += 1
      }
    }

    expect country.parties.map(party => Int(party.broken_promises)) == broken
    check_scores(country, laws, office, broken)
    tonight = tonight.next() else break
    country.receive_petitions(tonight.day)
  }
}
