// Whether a sitting's record agrees with the rows that are saved beside it, for `State.rules`.
import ./house { Day, House, Member, Party }
import ./paper { Paper }
import ./sitting { Sitting }

// The record is of `today`'s business, and `tomorrow` is a clean paper for the next day, if any.
pub fn agrees_with_paper(record: Sitting, today: Paper, tomorrow: Paper?) -> Bool {
  record.day == today.day
    and record.confidence_number == today.confidence
    and record.bills.size == today.bills.size
    and (every at, bill in today.bills { record.bills[at].bill == bill })
    and if tomorrow is some(next) {
      Int(next.day) == Int(today.day) + 1
        and next.bills.is_empty()
        and today.last_number < next.confidence <= next.last_number
    } else {
      today.day is :friday
    }
}

// The house has changed just as the record says, apart from the next day's petitions.
pub fn agrees_with_house(record: Sitting, was: House, now: House) -> Bool {
  now.laws == record.laws
    and record.government == was.government
    and now.government == (record.successor else was.government)
    and now.partners == record.partners
    and keeps_seats(was.members, now.members)
    and now.parties.size == was.parties.size
    and every party in 0..was.parties.size {
      agrees_with_party(record, party, was.parties[party], now.parties[party])
    }
}

fn agrees_with_party(record: Sitting, party: Int, was: Party, now: Party) -> Bool {
  broken = record.promises.count(judged => judged.verdict is :broken and judged.promise.by == party)
  has_survived = record.successor is none
  has_led = has_survived and party == record.government
  has_backed = has_survived and record.partners.any(partner => partner == party)
  now.platform == was.platform
    and now.broken_promises == was.broken_promises + broken
    and gains_night(was.nights_in_office, now.nights_in_office, record.day, has_led)
    and gains_night(was.nights_as_partner, now.nights_as_partner, record.day, has_backed)
}

fn gains_night(was: [Day], now: [Day], night: Day, is_earned: Bool) -> Bool {
  if is_earned { now.last() == night and now[..now.size - 1] == was } else { now == was }
}

// A published ballot is known only by its seat, so a member who moved would take another's votes.
// A district may add to its petitions, but none is lost or changed.
pub fn keeps_seats(was: [Member], now: [Member]) -> Bool {
  now.size == was.size and every seat, member in was { is_same_member(member, now[seat]) }
}

fn is_same_member(was: Member, now: Member) -> Bool {
  now.name == was.name
    and now.district == was.district
    and now.party == was.party
    and now.starting_loyalty == was.starting_loyalty
    and now.petitions.first_items(was.petitions.size) == was.petitions
}
