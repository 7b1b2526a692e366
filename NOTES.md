# Notes

## Open questions
None.

## Rules that must always hold
1. Each member is counted exactly once in every vote.
2. An amendment falls without a vote if an earlier one removed the clause it changes.
3. A member rebels only when the recorded pressure from home outweighs their loyalty.
4. Nothing enters a bill, becomes law or is repealed, and no government falls, without a majority.
   What a majority carries takes effect, and a government that falls leaves office.
5. Each night's sitting happens once, and what it published is never changed. The house changes as
   the record says, and members keep their seats.
6. Nobody else can tell my members how to vote, make a promise or table business in my name, or take
   over my party. No rival can lift my whip or end my accepted deal.
7. My rivals can't see my whips or my deals before the sitting, and outsiders see nothing of my
   chamber. A deal's partner sees that deal, but not my whip.
8. Where a key is set, nobody sets up a chamber without it, and the service never gives it away.
9. Two parties can't make the same deal twice.
10. A night's summary tells me who really moved what.
11. My party is in a coalition only if both leaders agreed to it, and never in two.
12. Office changes hands only when the government falls, and goes to the largest coalition that kept
    its word.
13. Nobody else can learn of my invitations before the sitting.
14. Before the sitting, only I or the speaker can take my bill or amendment off the paper.
15. What I've withdrawn is never put to a vote, and the rest of the paper keeps its words and its
    order.
16. However often leaders repeat their moves, other classes can still sign in and play.
17. Holding a sitting early never schedules the next before the time that I'd set.
18. I can't escape my promise by withdrawing its question, and nobody else's withdrawal can break it.

## Other rules
- An empty `HOSTS` lists no names, so it counts as none. `localhost` is a loopback address.
- The key is checked before the rest of a request, once its body is known to be JSON, and on a
  repeated request too. A `key` that isn't a string is a wrong key.
- If a teacher sends an `Idempotency-Key` header, the saved data holds a hash of that request for a
  day, so that a retry gets the first reply. Someone who stole the data could test guesses at the key
  against it.
- Names and titles aren't searched for the key, so a teacher who types it as one has published it.
- "Monday" is a chamber's first sitting, whatever the real day. Sittings go on through a weekend
  unless the speaker moves one, by up to a year. They keep their time of day in UTC, which a move
  changes for the rest of the week. By default the first is at the next midnight, however near.
- A server that was down holds one sitting when it's back, and not all that it missed.
- Business, whips, deals and invitations are accepted until the sitting is held. None carries over to
  the next day.
- Amendments are written against the bill as tabled. A replacement stays on its clause's topic, and
  the same amendment can't be tabled twice. Districts judge one as if its bill were sure to pass.
- A bill whose clauses have all been struck gets no vote. Amendments may take a bill past four clauses.
- A tie leaves things as they are: an amendment or a bill is defeated, and the government survives.
- A ruling or a withdrawal frees the question's place in the day's allowance, and takes a bill's
  amendments with it. Every party's whips and open offers on those questions go too, since there's
  no vote left for them to affect.
- A ruling also ends the accepted deals about the questions that it removes, and no others. A deal
  that outlasts a withdrawal still counts toward the day's ten.
- A withdrawal breaks no promise if it was saved before withdrawals could break one.
- A promise is judged by the whip, and not by the rebels. One about a bill holds however the bill is
  amended. It lapses if its question gets no vote, unless its maker withdrew that. Either way, the
  other half of the deal still stands.
- The broken promises that members weigh are their own leader's, made to other leaders. These lower
  loyalty. They aren't pressure from home, so they never cause a rebellion by themselves.
- Different deals are judged separately, even where they share a promise. So are a deal and an
  invitation.
- Copies of a deal that are already saved can still be accepted, and each is judged.
- A repeated offer gets `already_offered` even from a party that has had its ten.
- An offer or an invitation stands after its leader deletes their account, and can be accepted until
  the sitting. A partner with no leader is still whipped `aye` by default, and so stays in office.
- A leader may make promises that conflict. With no whip, the one from the earliest offer is kept,
  and any deal's comes before an invitation's.
- An offer or an invitation that's never accepted is never published. An offer that's withdrawn or
  turned down doesn't count toward the day's ten.
- Accepting the same invitation again changes nothing, and gets 200, as for a deal.
- A party that invites itself gets `no_such_party`, even if it governs.
- Two parties may invite each other, but neither can accept while its own invitation is out.
- A partner that challenges the government, but whips `aye`, stays in office if it survives.
- The next in line goes by the governing party's size alone, and may be one of its partners.
- The speaker can't lead a party in their own chamber, and sees no whips, deals or invitations before
  the sitting.
- Of two parties of one size, the one that joined first counts as larger. After the smallest party,
  office returns to the largest. Parties with the same score share a place.
- Loyalty stops at 0. The districts' part of a score is rounded down.
- Names and titles have 1 to 80 characters, of which at least one is visible. Parties' names differ
  by more than case, the spacing between words or invisible characters, and a party can be named
  without those. They may differ just by letters that look alike, or by a space within a word.
- A chamber keeps its name. Its code changes when its speaker removes a party, and only then.
- A speaker has at most 20 chambers, which are deleted with their account. A party outlasts its
  leader's account, and nobody takes it over. A forgotten password can't be reset.
