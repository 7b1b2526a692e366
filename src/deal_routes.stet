// Offering, accepting and turning down deals.
import error
import json { Json }
import server/http { Created, Reply, Request, Response, SignedIn }
import server/private_rows { Private }
import server/verbs { Verbs }
import ./access { Viewer }
import ./deal { Deal, Promise }
import ./division { Vote }
import ./paper { Number }
import ./retries
import ./state { State, contents, database }

const offers_per_day = 10

pub fn add_routes(edit router: http.Router<Text>) {
  router.read("GET /chambers/:id/deals", list)
  router.write("POST /chambers/:id/deals", offer)
  router.write("POST /chambers/:id/deals/:deal/acceptance", accept)
  router.write("DELETE /chambers/:id/deals/:deal", call_off)
}

pub data Term is Json { question: Number, vote: Vote }

// `we` is always the party of whoever is asking.
pub data DealView is Json { id: Text, party: Text, we: Term, they: Term, status: Status }
type Status = offered_by_us | offered_to_us | accepted

fn view(viewer: Viewer, id: Str, deal: Deal) -> DealView {
  claim if viewer.own_party() == deal.offered.by { shows(result, deal.offered, deal.asked, viewer) }
  claim if viewer.own_party() == deal.asked.by { shows(result, deal.asked, deal.offered, viewer) }

  is_ours = viewer.own_party() == deal.offered.by
  (ours, theirs) = if is_ours { (deal.offered, deal.asked) } else { (deal.asked, deal.offered) }
  DealView {
    id,
    party: viewer.chamber.party_name(theirs.by),
    we: Term { question: ours.question, vote: ours.vote },
    they: Term { question: theirs.question, vote: theirs.vote },
    status: if deal.is_accepted {
      :accepted
    } else if is_ours {
      :offered_by_us
    } else {
      :offered_to_us
    },
  }
}

spec fn shows(shown: DealView, ours: Promise, theirs: Promise, viewer: Viewer) -> Bool {
  viewer.chamber.names(ours.to, shown.party)
    and (shown.we.question, shown.we.vote) == (ours.question, ours.vote)
    and (shown.they.question, shown.they.vote) == (theirs.question, theirs.vote)
}

fn list(caller: SignedIn<Text>, request: Request, id: Str) -> List<DealView> {
  database.read(request, state => deals_view(state, access.viewer_for(state, caller, id)))
}

pub fn deals_view(state: State, viewer: Viewer) -> List<DealView> {
  viewer.own_deals(state).map(((deal_id, deal)) => view(viewer, deal_id, deal))
}

pub data Offer is Json { party: Text, we: Term, they: Term }

fn offer(caller: SignedIn<Text>, request: Request, id: Str, new: Offer) -> Response {
  database.write(request, caller, (state, tx) => {
    make_offer(edit state, access.writer_for(state, tx, id), tx.new_id(), new)
  })
}

pub fn make_offer(edit state: State, viewer: Viewer, deal_id: Str, new: Offer) -> Response {
  claim if succeeds { state.is_only_copy((viewer.chamber_id(), deal_id)) }
  claim if succeeds {
    contents(state.deals.row((viewer.chamber_id(), deal_id))) is some(saved)
      and viewer.own_party() == saved.offered.by
      and not (saved.is_accepted
        or saved.offered.is_broken_by_withdrawal
        or saved.asked.is_broken_by_withdrawal)
  }

  id = viewer.chamber_id()
  us = viewer.party()
  if not viewer.paper(state).has_all([new.we.question, new.they.question]) {
    fail error.conflict("That question isn't on today's paper.", code: "no_such_question")
  }

  them = viewer.other_party(new.party)
  deal = Deal {
    offered: Promise { by: us, to: them, question: new.we.question, vote: new.we.vote },
    asked: Promise { by: them, to: us, question: new.they.question, vote: new.they.vote },
  }

  standing = viewer.own_deals(state)
  if standing.any(((_, other)) => deal.repeats(other)) {
    fail error.conflict("That deal has already been offered.", code: "already_offered")
  }

  if standing.count(((_, other)) => other.offered.by == us) >= offers_per_day {
    fail error.conflict("A party may have {offers_per_day} offers a day.", code: "too_many_offers")
  }

  state.deals.insert((id, deal_id), Private(id, deal))
  Created(view(viewer, deal_id, deal)).respond()
}

fn accept(caller: SignedIn<Text>, request: Request, id: Str, deal: Str) -> Response {
  database.write(request, retries.without_key(caller), (state, tx) => {
    accept_offer(edit state, access.writer_for(state, tx, id), deal)
  })
}

pub fn accept_offer(edit state: State, viewer: Viewer, deal: Str) -> Response {
  id = viewer.chamber_id()
  struck = Deal { ..viewer.deal_to_accept(state, deal), is_accepted: true }
  state.deals.put((id, deal), Private(id, struck))
  http.json_of(200, view(viewer, deal, struck))
}

// Either side may do this, to withdraw an offer or to turn it down.
fn call_off(caller: SignedIn<Text>, request: Request, id: Str, deal: Str) -> Response {
  database.write(request, caller, (state, tx) => {
    end_offer(edit state, access.writer_for(state, tx, id), deal)
  })
}

pub fn end_offer(edit state: State, viewer: Viewer, deal: Str) -> Response {
  if viewer.deal(state, deal).is_accepted {
    fail error.conflict("An accepted deal can only be kept or broken.", code: "already_accepted")
  }

  state.deals.remove((viewer.chamber_id(), deal))
  http.empty(204)
}
