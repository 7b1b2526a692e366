// Bargains between leaders: "we'll vote this way on yours, if you vote that way on ours".
import json { Json }
import server/store
import ./division { Vote, Whip }
import ./house { PartyId }
import ./paper { Number }

// A promise is about the whip. A leader who gives it has kept their word, even if members rebel.
pub data Promise {
  by: PartyId,
  to: PartyId,
  question: Number,
  vote: Vote,
  is_broken_by_withdrawal: Bool = false,  // Its own maker has withdrawn the question.
}

pub Promise is store.Row { is_broken_by_withdrawal as "is_dodged" }  // its name in saved data

pub fn Promise.is_kept_by(self, whip: Whip) -> Bool { whip == @vote.as_whip() }

// It binds neither side until it's accepted.
pub data Deal { offered: Promise, asked: Promise, is_accepted: Bool = false }
  where offered.by == asked.to and offered.to == asked.by and offered.by != offered.to

pub fn Deal.involves(self, party: PartyId) -> Bool { party == @offered.by or party == @asked.by }

// Whether it has the same two promises, whichever party proposed it.
pub fn Deal.repeats(self, other: Deal) -> Bool {
  promises = (@offered, @asked)
  promises == (other.offered, other.asked) or promises == (other.asked, other.offered)
}

pub spec fn Deal.binds_to(self, promise: Promise) -> Bool {
  @is_accepted and (promise == @offered or promise == @asked)
}

// A promise lapses if its question is never put to a vote, unless its maker withdrew that.
pub type Verdict = kept | broken | lapsed
pub Verdict is Json

pub data JudgedPromise { promise: Promise, verdict: Verdict }
