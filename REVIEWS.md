# Reviews

## 2027-01-08, at 91681cc

One minor bug, and three ways to misuse a withdrawal that the owner should decide on.

**Tried,** on the built server, with no panic and no other fault:
- 150 random weeks with 2 to 6 parties, against a model of the rules written for this review. It
  compared the refusals, every ballot, the laws, the promises, the coalitions and the scores. The
  server was killed and restarted 63 times along the way.
- 150 races of two withdrawals, an amendment, an acceptance and two calls to sit.
- Strangers, repeated requests, a deleted account's name taken again, and a sitting that fell due
  while the server was down. Odd numbers, seeds, dates, JSON, names and teachers' keys.
- A week with 40 parties, full papers, every whip and invitation, and 400 deals a day. The slowest
  request, a sitting, took 41 ms.
- Data reached through a link, shared with a second server, and with each file cut in half. The
  server either refused to start or gave the same standings.

### Bug (minor): some invisible characters still make a new name
- **Input.** One pupil founds `"Amber"`. Two more send `POST /parties` with the names
  `"Amber\ufff9"` and `"\ufff9"`.
- **Right answer.** 409 `name_taken`, and 400. README.md says that names can't differ just by
  invisible characters, and NOTES.md that a name has a visible one.
- **What it did.** 201 for both, and the chamber's page lists them unescaped. When the speaker
  removes `"Amber"`, the real party goes. A second try gets 404, and the impostor stays.

U+FFFA, U+FFFB, U+13430 to U+13438 and U+16FE4 are accepted in the same way. All have no width in a
terminal (`wcwidth` gives 0), though some fonts may draw a box for them.

### For the owner to decide
These follow the written rules, so they aren't counted as bugs. In 1 to 3, Amber, Blue and Coral
have joined, the seed is 1, and Amber has tabled bill 2, with `free_buses` and `wind_farms`.

1. **A mover can still dodge an amendment.** Amber moves to strike `wind_farms` from its own bill
   (3), so Blue's same amendment gets 409 `already_tabled`. Blue and Coral whip `aye` on 3. Amber
   withdraws 3 just before the sitting, and `wind_farms` becomes law. Had Blue's been tabled, it
   would have struck the clause by 21 to 3. The ticket says that nobody should dodge an amendment by
   withdrawing, but guards only against withdrawing the bill. Neither README.md nor NOTES.md warns
   of this. Should it be allowed?
2. **A mover can clear the rivals' whips, and keep the bill.** Blue and Coral whip `no` on 2, which
   would lose by 12 to 18. Amber withdraws it and tables the same words as 3. Both rivals now have a
   free vote, and it passes by 12 to 7. Amber can repeat this until the sitting, and the rivals learn
   of it only by reading the paper again. Rule 6 in NOTES.md says "No rival can lift my whip". Its
   reason for clearing these, that there's no vote left for them to affect, doesn't hold here.
   Tabling a bill for the first time at the last moment gains as much. Should either be allowed?
3. **A mover can escape their half of a deal, and hold the other party to theirs.** This is the open
   question in NOTES.md. Blue tables bill 3, with `no_homework`, and accepts Amber's offer of `no` on
   2 for `no` on 3. Amber withdraws 2 and tables it again as 4. Both parties are then whipped `aye`
   on their own bills: Blue loses 30 points, and Amber none. It also reaches deals that Amber isn't
   in. Coral promises `aye` on 1 for Blue's `no` on 2, and Amber does the same again. Blue's promise
   lapses, while Coral can't call the deal off, and loses 30 for whipping `no` on 1.
4. **Holding a sitting early undoes a distant date.** A teacher who means to hold every sitting by
   hand opens with `first_sitting` on 1 March, and holds Monday's on 8 January. The next is then set
   for 9 January, so the week would play itself out before next week's lesson, unless they move it
   each time. NOTES.md has this rule, but README.md doesn't. Should the distant date stand?

Two gaps that README.md already gives the operator are still there: 2,000 wrong guesses at the
teachers' key were answered in 0.4 s, and a stranger made 603 accounts in 24 s.

## 2027-01-08, at a82c8e0

A second look at the same code, where the review above didn't go. Two bugs about memory can stop a
class's game, and a minor one is about names. No vote was found wrong, and no data was lost.

**Tried,** on the built server, with no other fault:
- Upgrades in midweek, from data saved by bbe5d26, 78868cc and 0820486 with that day's orders in it.
  All 30 chambers finished on the timer, with the same votes and scores as twins that were played
  by hand on this build. Going back to an old build did no harm to the data.
- 200 chambers due at one moment, with a kill partway through. Each sat once. The forecasts of each
  one's first question, and 13,560 `your_whip` and `breaks_promise` pairs, agreed with the record.
- A disk that refused writes while a sitting fell due, and the data folder replaced while in use.
  Writes were refused, and the sitting was held once the disk was back.
- A governing leader who deletes their account, and a speaker who does so as a sitting falls due.
- Repeats with `Idempotency-Key`, 40 sign-ups at once, malformed amendments, 64 KB party names in
  an invitation, names in other scripts, and memory limits from 16 to 96 MB.

### Bug 1: one pupil can stop every class, by repeating a whip
- **Input.** Start with `STET_MEMORY=96M` and a `TEACHER_KEY`, and open two small chambers. A leader
  in the first sends `PUT …/questions/1/whip` with `{"whip":"aye"}`, under a new `Idempotency-Key`
  each time, until it's refused. That takes about 36,400 requests, and 20 to 25 s.
- **Right answer.** Everyone else carries on, as they do after 40,000 such whips without the header.
  The pupil has saved one whip. The owner called this outcome a fault in the ticket that added the
  key (9d9a050), and README.md warns only of the memory that chambers and accounts take.
- **What it did.** `POST /login` and `POST /join` got 503, even for the other class's teacher. When
  three more leaders in the first chamber then sent 2,400 such whips between them, the other class's
  bills and its speaker's `POST …/sittings` got 507 too. One pupil can be all four (question 1).

Logging in still failed after a restart, and after the first chamber was deleted. It came back when
the pupil deleted their own account, which nobody else can do. Otherwise the keys last a day, by
Stet's manual. A larger server wasn't tried.

### Bug 2: with the memory that README.md advises, a small server can't hold its sittings
- **Input.** README.md says that a full chamber takes about 6 MB, and to "allow twice what your
  chambers need". So start with `STET_MEMORY=24M`, and play two chambers in turn, with 40 parties and
  seed 1. Each day, each party tables a bill of four clauses and three amendments to it.
- **Right answer.** All ten sittings are held when they're due.
- **What it did.** The first chamber's Friday got 507 or 503 on six tries by hand, and came 31 s late
  on the timer. The second's Monday got 503 by hand, and still hadn't been held 70 s after it was
  due. The log said that it was stuck, since "it ran out of memory", while `/healthz` gave 200. A
  restart freed that sitting in one run, and the next one stuck. In another run it didn't help.

Three chambers in 36 MB stuck in the same way, in the middle of the third's week. For one chamber,
12 MB is refused at the start, and at the least that's allowed, 16 MB, the second sign-up got 503.
The advice held for four to eight chambers. With the ten that README.md says 96 MB held, a login got
503.

### Bug 3 (minor): Turkish names can differ just by case
- **Input.** One pupil founds `"IŞIK"`, and another `"Işık"`. Or `"İPEK"`, and then `"ipek"`.
- **Right answer.** 409 `name_taken`, since README.md says that names can't differ just by case.
- **What it did.** 201.

### For the owner to decide
1. **One pupil can lead many parties, or fill the chamber.** The code admits any number of accounts.
   Signing up, founding a party and deleting the account, 40 times over, took half a second, and the
   next pupil got `chamber_full`. NOTES.md says that a party outlasts its leader's account, and that
   holds before the opening too. The speaker sees only the parties' names, and not who leads them or
   which have no leader. Should the speaker see that, and should a party go if its leader leaves
   before the opening?
2. **A move that comes just too late moves the next day's sitting.** `PUT …/next-sitting` names no
   day, unlike `POST …/sittings`. One that was sent a second after Monday's sitting, to put that off a
   little, got 204. Tuesday's was then held at that time, with an empty paper, and can't be undone.
   Should a move name its day?
3. **Some names that look different count as one.** "Team" with the flag of Wales gets `name_taken`
   after "Team" with the flag of Scotland, and a removal that names the Welsh one removes the
   Scottish. Those flags are spelled with invisible characters. Is that acceptable?
