# Notes

## Open questions
None.

## Rules that must always hold
1. Each member is counted exactly once in every vote.
2. An amendment falls without a vote if an earlier one removed the clause it changes.
3. A member rebels only when the recorded pressure from home outweighs their loyalty.
4. Nothing enters a bill, becomes law or is repealed without a majority, and what a majority carries
   takes effect.
5. Office changes hands when a majority brings the government down, and only then. It goes to the
   largest coalition that kept its word, if there is one.
6. Each night's sitting happens once. What it publishes tells me who really moved what, and is never
   changed. The house changes as that record says, and members keep their seats.
7. Holding a sitting early never schedules the next before the time that I'd set.
8. Nobody else can tell my members how to vote, make a promise or table business in my name, or take
   over my party. No rival can end my accepted deal, or lift my whip while its question is on the
   paper.
9. Before the sitting, only I or the speaker can take my bill or amendment off the paper. What I've
   withdrawn is never put to a vote, and the rest of the paper keeps its words and its order.
10. I can't escape my promise by withdrawing its question, and nobody else's withdrawal can break it.
11. Two parties can't make the same deal twice.
12. My party is in a coalition only if both leaders agreed to it, and never in two.
13. Before the sitting, nobody else can learn of my whips, and only the other party to a deal or an
    invitation can learn of that. Outsiders see nothing of my chamber.
14. Where a key is set, nobody sets up a chamber without it, and the service never gives it away.
15. However often leaders repeat their moves, other classes can still sign in and play.

## Other rules

### The teachers' key
- An empty `HOSTS` lists no names, so it counts as none. `localhost` is a loopback address.
- The key is checked before the rest of a request, once its body is known to be JSON, and on a
  repeated request too. A `key` that isn't a string is a wrong key.
- If a teacher sends an `Idempotency-Key` header, the saved data holds a hash of that request for a
  day. Someone who stole the data could test guesses at the key against it.
- Names and titles aren't searched for the key, so a teacher who types it as one has published it.

### Accounts and parties
- The speaker can't lead a party in their own chamber.
- A request that names a party needn't match its case, its invisible characters or the spacing
  between its words.
- A speaker's chambers are deleted with their account, but a party outlasts its leader's.
- An offer or an invitation stands after its leader deletes their account, and can be accepted until
  the sitting. A partner with no leader is still whipped `aye` by default, and so stays in office.
- A forgotten password can't be reset.

### Time
- "Monday" is a chamber's first sitting, whatever the real day. By default it's at the very next
  midnight, however near.
- Sittings go on through a weekend unless the speaker moves one, to up to a year away. They keep
  their time of day in UTC, which a move changes for the rest of the week.
- Business, whips, deals and invitations are accepted until the sitting is held, even if it's late.
- A server that was down holds one sitting when it's back, and not all that it missed.

### Bills and amendments
- Amendments are written against the bill as tabled. A replacement stays on its clause's topic, and
  the same amendment can't be tabled twice. Districts judge one as if its bill were sure to pass.
- A bill whose clauses have all been struck gets no vote. Amendments may take a bill past four clauses.

### Deals and promises
- A promise about a bill holds however the bill is amended. If one promise lapses, the other half of
  its deal still stands.
- Different deals are judged separately, even where they share a promise. So are a deal and an
  invitation.
- A leader may make promises that conflict. With no whip, the one from the earliest offer is kept,
  and any deal's comes before an invitation's.
- An open offer that's called off, or that goes with its question, doesn't count toward the day's
  ten. A deal that outlasts a withdrawal does.
- A repeated offer gets `already_offered` even from a party that has had its ten.
- Accepting the same deal or invitation again changes nothing, and gets 200.
- Data from an earlier release may hold copies of a deal, each of which can be accepted and is
  judged. It may also hold a withdrawal that broke none of its mover's promises, and those lapse.

### Coalitions
- A party that invites itself gets `no_such_party`, even if it governs.
- Two parties may invite each other.
- The next in line goes by the governing party's size alone, and may be one of its partners. Of two
  parties of one size, the one that joined first counts as larger. After the smallest party, office
  returns to the largest.

### Loyalty and scores
- Loyalty stops at 0, so broken promises never cause a rebellion by themselves.
- The districts' part of a score is rounded down. Parties with the same score share a place.
