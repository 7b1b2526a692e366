// The rules on a sitting's record, and on the house that it changes.
part of state

fn check_record_stands(before: State, after: State, edit tx: Tx) {
  holds = after.sittings.all_changes(before.sittings, ((id, _), published, _) => {
    published is none or not after.chambers.has(id)
  })

  kept = tx.keeps_rule("a published sitting stands until its chamber is deleted", holds)
  proved require kept
}

fn check_house_changes(before: State, after: State, edit tx: Tx) {
  holds = after.houses.all_changes(before.houses, (id, was, now) => {
    if now is none { return not after.chambers.has(id) }
    if was is none { after.has_opened(before, id) } else { after.has_sat(before, id) }
  })

  kept = tx.keeps_rule("a house is elected once, and changes only with a sitting", holds)
  proved require kept
}

// Whether the change from `before` opened this chamber, with a party for each leader and no laws.
fn State.has_opened(self, before: State, id: Str) -> Bool {
  look_inside(before.chambers.get(id))?.stage is some(:gathering)
    and look_inside(@chambers.get(id)) is some(class)
    and class.stage is :in_session(_)
    and look_inside(@houses.get(id)) is some(elected)
    and elected.parties.size == class.leaders.size
    and elected.laws.is_empty()
}

fn check_record_agrees(before: State, after: State, edit tx: Tx) {
  holds = after.sittings.all_changes(before.sittings, ((id, day), _, now) => {
    if look_inside(now) is some(record) {
      day == Int(record.day) and after.agrees_with(record, before, id)
    } else {
      true
    }
  })

  kept = tx.keeps_rule("a sitting's record agrees with the paper and the house", holds)
  proved require kept
}

fn State.agrees_with(self, record: Sitting, before: State, id: Str) -> Bool {
  look_inside(before.papers.get(id)) is some(today)
    and audit.agrees_with_paper(record, today, look_inside(@papers.get(id)))
    and look_inside(before.houses.get(id)) is some(was)
    and look_inside(@houses.get(id)) is some(now)
    and audit.agrees_with_house(record, was, now)
}

// One of this chamber's sittings recorded this vote on that question.
pub spec fn State.has_published(self, id: Text, question: Number, count: Division) -> Bool {
  any day: Int {
    contents(@sittings.row((id, day))) is some(record) and record.has_vote(question, count)
  }
}

// The record is what this chamber's members decide, given its leaders' whips, deals and
// invitations.
pub spec fn State.would_decide(self, id: Text, record: Sitting) -> Bool {
  opaque
  contents(@houses.row(id)) is some(morning) and any given: Orders {
    @has_orders(id, given) and sitting.is_faithful(record, morning, given)
  }
}

// `given` has just this chamber's whips, the promises in its accepted deals, and its accepted
// invitations.
pub spec fn State.has_orders(self, id: Text, given: Orders) -> Bool {
  opaque
  (every party: PartyId, question: Number {
    given.whips.get((party, question)) == contents(@whips.row((id, party, question)))
  })
    and (any listed: List<(Text, Deal)> {
      @has_deals(id, listed) and given.promises == procedure.promised(listed)
    })
    and any listed: List<(Text, Invitation)> {
      @has_invitations(id, listed) and given.invitations == procedure.agreed(listed)
    }
}

// `listed` is all of this chamber's deals, once each and in the order of their ids.
pub spec fn State.has_deals(self, id: Text, listed: [(Text, Deal)]) -> Bool {
  listed.strictly_sorted((first, second) => first.0 < second.0)
    and (every (deal, found) in listed { contents(@deals.row((id, deal))) == found })
    and every deal: Text {
      if contents(@deals.row((id, deal))) is some(found) { listed.has((deal, found)) }
    }
}

// The same, for its invitations.
pub spec fn State.has_invitations(self, id: Text, listed: [(Text, Invitation)]) -> Bool {
  listed.strictly_sorted((first, second) => first.0 < second.0)
    and (every (sent, found) in listed { contents(@invitations.row((id, sent))) == found })
    and every sent: Text {
      if contents(@invitations.row((id, sent))) is some(found) { listed.has((sent, found)) }
    }
}
