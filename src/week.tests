// Plays generated weeks, and follows each with a plain model that's written from README.md's rules.
// The model calls none of the code that decides a vote.
import random { Rng }
import ./deal { Promise }
import ./division { Division, Vote, Whip }
import ./house { House, Member }
import ./invitation { Invitation }
import ./orders { Orders }
import ./paper { Bill, Change, Paper }
import ./policy { Clause, Topic }
import ./score
import ./sitting { Outcome, TakenBill }

type Statutes = Map<Topic, Clause>

fn with_clauses(laws: Statutes, clauses: [Clause]) -> Statutes {
  var changed = copy laws
  for clause in clauses { changed[clause.topic] = clause }
  changed
}

fn mood(member: Member, laws: Statutes) -> Int {
  member.petitions.sum(
    petition => petition.strength * match laws.get(petition.clause.topic) {
      none => -1
      some(law) if law == petition.clause => 3
      some(law) if law.side is :compromise => 1
      some(_) => -3
    }
  )
}

data Office { leader: Int, partners: Set<Int> }

// `morning` is the house before the sitting, and `confidence` is that question's number. The rest
// is what the model has worked out.
data Model {
  morning: House,
  confidence: Int,
  given: Orders,
  office: Office,
  laws: Statutes,
  broken: List<Int>,
  voted: Map<Int, Int>,
}

fn Model.promises(self) -> List<Promise> {
  var made = copy @given.promises
  for sent in @given.invitations {
    vote: Vote = if sent.from == @office.leader { :aye } else { :no }
    made.push(Promise { by: sent.to, to: sent.from, question: @confidence, vote })
  }

  made
}

fn Model.guests(self, host: Int) -> List<Int> {
  @given.invitations.filter(sent => sent.from == host).map(sent => Int(sent.to))
}

fn Model.whip(self, party: Int, question: Int, mover: Int) -> Text {
  if @given.whips.get((party, question)) is some(told) { return told.name }
  for promise in @promises() {
    if promise.by == party and promise.question == question { return promise.vote.name }
  }

  if question == @confidence and party != @office.leader {
    if not @guests(party).is_empty() { return "no" }
    if @office.partners.has(party) { return "aye" }
  }

  if party == mover { "aye" } else { "free" }
}

fn Model.whipped(self, parties: [Int], told: Str) -> Set<Int> {
  Set.of(parties.filter(party => @whip(party, @confidence, @office.leader) == told))
}

fn Model.office_after_surviving(self) -> Office {
  Office { ..@office, partners: @whipped(@office.partners.keys() + @guests(@office.leader), "aye") }
}

// The challengers are tried in the order of `line`, so the larger keeps a tie.
fn Model.office_after_falling(self, line: [Int]) -> Office {
  place = line.find(@office.leader) else panic("every party is in line")
  var best = Office { leader: line[(place + 1) % line.size], partners: Set() }, most = 0
  for leader in line {
    partners = @whipped(@guests(leader), "no")
    if leader == @office.leader or @whipped([leader], "no").is_empty() or partners.is_empty() {
      continue
    }

    seats = @morning.members.count(member => member.party == leader or partners.has(member.party))
    if seats > most {
      best = Office { leader, partners }
      most = seats
    }
  }

  best
}

// Checks each ballot, and returns the ayes less the noes.
fn Model.check(
  edit self,
  count: Division,
  question: Int,
  mover: Int,
  pressure_on: fn(Member) -> Int,
) -> Int {
  @voted[question] = mover
  expect count.ballots.size == @morning.members.size
  var margin = 0
  for seat, member in @morning.members {
    (told, pressure) = (@whip(member.party, question, mover), pressure_on(member))
    loyalty = max(0, member.starting_loyalty - 3 * @broken[member.party])
    wanted: Text = if pressure > 0 { "aye" } else if pressure < 0 { "no" } else { "abstain" }
    rebels = told != "free" and wanted != told and pressure.abs() > loyalty
    vote = if told == "free" or rebels { wanted } else { told }

    ballot = count.ballots[seat]
    expect ballot.vote.name == vote and ballot.is_rebellion() == rebels
    expect ballot.influences.pressure == pressure and ballot.influences.loyalty == loyalty
    margin += Int(vote == "aye") - Int(vote == "no")
  }

  expect count.ayes - count.noes == margin
  margin
}

fn Model.follow_bill(edit self, bill: Bill, taken: TakenBill) {
  laws = copy @laws
  var text = with_clauses(Statutes(), bill.clauses)
  for at, amendment in bill.amendments {
    var amended = copy text
    fits = match amendment.change {
      :add(clause) => not text.has(clause.topic)
      :strike(clause) | :replace(clause, _) => amended.swap_remove(clause.topic) == clause
    }

    if amendment.change is :add(clause) | :replace(_, clause) { amended[clause.topic] = clause }
    outcome = taken.amendments[at].outcome
    expect (outcome is :voted(_)) == fits
    if outcome is :voted(count) {
      (before, after) = (with_clauses(laws, text.values()), with_clauses(laws, amended.values()))
      margin = @check(
        count,
        amendment.number,
        amendment.mover,
        member => mood(member, after) - mood(member, before),
      )
      if margin > 0 { text = amended }
    }
  }

  expect (taken.outcome is :voted(_)) == (text.size > 0)
  if taken.outcome is :voted(count) {
    after = with_clauses(laws, text.values())
    if @check(count, bill.number, bill.mover, member => mood(member, after) - mood(member, laws))
        > 0 {
      @laws = after
    }
  }
}

pub fn pick<T: Copy>(edit rng: Rng, items: [T]) -> T {
  rng.choice(items) else panic("there's a choice")
}

// Three topics are few enough that amendments often collide.
fn table_business(edit rng: Rng, edit tonight: Paper, parties: Int) {
  clauses = Clause.all.filter(clause => clause.topic is :transport | :schools | :energy)
  for party in 0..rng.between(1, parties) {
    topics = rng.sample(Topic.all[..3], rng.between(1, 3))
    draft = topics.map(topic => pick(edit rng, clauses.filter(clause => clause.topic == topic)))
    _ = tonight.table_bill(party, "A bill", draft)
  }

  for _ in 0..40 {
    bill = pick(edit rng, tonight.bills)
    (old_clause, new_clause) = (pick(edit rng, bill.clauses), pick(edit rng, clauses))
    change = pick(edit rng, [
      Change.add(new_clause),
      Change.strike(old_clause),
      Change.replace(old_clause, new_clause),
    ])

    // Many don't fit.
    _ = tonight.table_amendment(rng.below(parties), bill.number, change) catch _ {}
  }
}

// A line of the paper. A bill's own line has its number as `bill`.
data Line { number: Int, bill: Int, mover: Int, words: Text }

fn lines_of(tonight: Paper) -> List<Line> {
  tonight.bills.flat_map(bill => {
    words = "{bill.title} {bill.clauses}"
    [Line { number: bill.number, bill: bill.number, mover: bill.mover, words }]
      + bill.amendments.map(moved => {
        Line {
          number: moved.number,
          bill: bill.number,
          mover: moved.mover,
          words: "{moved.change}",
        }
      })
  })
}

fn withdrawal_status(lines: [Line], confidence: Int, party: Int, question: Int) -> Int {
  if question == confidence { return 409 }
  asked = lines.first_where(line => line.number == question) else return 404
  if asked.mover != party { return 403 }
  if lines.any(line => line.bill == question and line.mover != party) { 409 } else { 204 }
}

fn withdraw_business(edit rng: Rng, edit tonight: Paper, parties: Int) {
  var lines = lines_of(tonight)
  for _ in 0..20 {
    party = rng.below(parties)
    question = rng.between(tonight.confidence - 1, tonight.last_number + 1)
    expected = withdrawal_status(lines, tonight.confidence, party, question)
    var status = 204
    tonight.withdraw(party, question) catch refusal { status = refusal.status }
    if expected == 204 {
      lines.retain(line => line.number != question and line.bill != question)
    }

    expect status == expected and lines_of(tonight) == lines
  }
}

fn give_orders(edit rng: Rng, tonight: Paper, withdrawn: [Line], parties: Int) -> Orders {
  var given = Orders {}
  for question in tonight.confidence..=tonight.last_number {
    for party in 0..parties {
      if rng.below(2) == 0 { given.whips[(party, question)] = pick(edit rng, Whip.all) }
      if rng.below(10) == 0 {
        given.promises.push(Promise {
          by: party,
          to: (party + 1) % parties,
          question,
          vote: pick(edit rng, Vote.all),
          is_broken_by_withdrawal: withdrawn.any(
            line => line.number == question and line.mover == party
          ),
        })
      }
    }
  }

  given
}

// About a third of the parties send invitations, and most of the others accept one.
fn agree_invitations(edit rng: Rng, office: Office, parties: Int) -> List<Invitation> {
  hosts = List.filled_by(parties, party => party).filter(_ => rng.below(3) == 0)
  var agreed = List<Invitation>()
  for to in 0..parties {
    if to == office.leader or hosts.has(to) or rng.below(5) == 0 { continue }
    from = rng.choice(hosts) else break
    if from == office.leader and office.partners.has(to) { continue }
    agreed.push(Invitation { from, to, is_accepted: true })
  }

  rng.shuffle(edit agreed)
  agreed
}

// Largest first, and then in the order that they joined.
fn line_of_succession(country: House) -> List<Int> {
  var line = List<Int>()
  for seats in reverse 7..=11 {
    for party in 0..country.parties.size {
      if country.members.count(member => member.party == party) == seats { line.push(party) }
    }
  }

  line
}

// What's left of each score, without office and promises, is ten times the average mood, rounded
// down.
fn check_scores(country: House, laws: Statutes, for_office: [Int], broken: [Int]) {
  for party in 0..country.parties.size {
    bench = country.members.filter(member => member.party == party)
    left = score.of(country, party).total - for_office[party] + 30 * broken[party]
    expect left * bench.size
      <= 10 * bench.sum(member => mood(member, laws))
      < (left + 1) * bench.size
  }
}

type FewParties = Int where 2 <= it <= 9

// Few governments survive their districts' petitions, so a calm week has none.
test "a week goes as the rules say" (seed: Int, parties: FewParties, is_calm: Bool) {
  (has_invitations, has_withdrawals) = (each(false, true), each(false, true))
  var rng = random.stream(seed, 99), country = house.elect(seed, parties), tonight = Paper.first()
  var laws = Statutes(), broken = List.filled(parties, 0)
  line = line_of_succession(country)
  var office = Office { leader: line[0], partners: Set() }
  var for_office = List.filled(parties, 0), falls = 0
  loop {
    if is_calm {
      for edit member in country.members { member.petitions.clear() }
    }

    table_business(edit rng, edit tonight, parties)
    tabled = lines_of(tonight)
    if has_withdrawals { withdraw_business(edit rng, edit tonight, parties) }
    withdrawn = tabled.filter(asked => not tonight.has(asked.number))
    var given = give_orders(edit rng, tonight, withdrawn, parties)
    if has_invitations {
      given.invitations = agree_invitations(edit rng, office, parties)
    }

    confidence = tonight.confidence
    var model = Model { morning: country, confidence, given, office, laws, broken, voted: Map() }
    government = country.government
    record = sitting.hold(edit country, tonight, given)

    for at, bill in tonight.bills { model.follow_bill(bill, record.bills[at]) }
    laws = model.laws
    expect Set.of(record.laws) == Set.of(laws.values()) and record.laws.size == laws.size

    margin = model.check(
      record.confidence,
      tonight.confidence,
      government,
      member => mood(member, laws) - member.petitions.sum(petition => petition.strength),
    )
    expect (country.government == government) == (margin >= 0)
    if margin < 0 {
      falls += 1
      office = model.office_after_falling(line)
    } else {
      office = model.office_after_surviving()
      for_office[government] += if tonight.day is :friday { 60 } else { 15 }
      for party in office.partners {
        for_office[party] += if tonight.day is :friday { 40 } else { 10 }
      }
    }

    if not has_invitations { expect country.government == line[falls % parties] }
    expect country.government == office.leader and record.partners == country.partners
    expect country.partners.map(party => Int(party)) == office.partners.keys().sorted()

    expect record.promises.map(judged => judged.promise) == model.promises()
    for promise in model.promises() {
      if promise.is_broken_by_withdrawal { broken[promise.by] += 1 }
      mover = model.voted.get(promise.question) else continue
      if model.whip(promise.by, promise.question, mover) != promise.vote.name {
        broken[promise.by] += 1
      }
    }

    expect country.parties.map(party => Int(party.broken_promises)) == broken
    check_scores(country, laws, for_office, broken)
    tonight = tonight.next() else break
    country.receive_petitions(tonight.day)
  }
}
