# Reviews

## 2027-01-08, at 91681cc

One minor bug, and three ways to misuse a withdrawal that the owner should decide on.

**Tried,** on the built server, with no panic and no other fault:
- 150 random weeks with 2 to 6 parties, against a model of the rules written for this review. It
  compared the refusals, every ballot, the laws, the promises, the coalitions and the scores. The
  server was killed and restarted 63 times along the way.
- 150 races of two withdrawals, an amendment, an acceptance and two calls to sit.
- Strangers, repeated requests, a deleted account's name taken again, and a sitting that fell due
  while the server was down. Odd numbers, seeds, dates, JSON, names and teachers' keys.
- A week with 40 parties, full papers, every whip and invitation, and 400 deals a day. The slowest
  request, a sitting, took 41 ms.
- Data reached through a link, shared with a second server, and with each file cut in half. The
  server either refused to start or gave the same standings.

### Bug (minor): some invisible characters still make a new name
- **Input.** One pupil founds `"Amber"`. Two more send `POST /parties` with the names
  `"Amber\ufff9"` and `"\ufff9"`.
- **Right answer.** 409 `name_taken`, and 400. README.md says that names can't differ just by
  invisible characters, and NOTES.md that a name has a visible one.
- **What it did.** 201 for both, and the chamber's page lists them unescaped. When the speaker
  removes `"Amber"`, the real party goes. A second try gets 404, and the impostor stays.

U+FFFA, U+FFFB, U+13430 to U+13438 and U+16FE4 are accepted in the same way. All have no width in a
terminal (`wcwidth` gives 0), though some fonts may draw a box for them.

### For the owner to decide
These follow the written rules, so they aren't counted as bugs. In 1 to 3, Amber, Blue and Coral
have joined, the seed is 1, and Amber has tabled bill 2, with `free_buses` and `wind_farms`.

1. **A mover can still dodge an amendment.** Amber moves to strike `wind_farms` from its own bill
   (3), so Blue's same amendment gets 409 `already_tabled`. Blue and Coral whip `aye` on 3. Amber
   withdraws 3 just before the sitting, and `wind_farms` becomes law. Had Blue's been tabled, it
   would have struck the clause by 21 to 3. The ticket says that nobody should dodge an amendment by
   withdrawing, but guards only against withdrawing the bill. Neither README.md nor NOTES.md warns
   of this. Should it be allowed?
2. **A mover can clear the rivals' whips, and keep the bill.** Blue and Coral whip `no` on 2, which
   would lose by 12 to 18. Amber withdraws it and tables the same words as 3. Both rivals now have a
   free vote, and it passes by 12 to 7. Amber can repeat this until the sitting, and the rivals learn
   of it only by reading the paper again. Rule 6 in NOTES.md says "No rival can lift my whip". Its
   reason for clearing these, that there's no vote left for them to affect, doesn't hold here.
   Tabling a bill for the first time at the last moment gains as much. Should either be allowed?
3. **A mover can escape their half of a deal, and hold the other party to theirs.** This is the open
   question in NOTES.md. Blue tables bill 3, with `no_homework`, and accepts Amber's offer of `no` on
   2 for `no` on 3. Amber withdraws 2 and tables it again as 4. Both parties are then whipped `aye`
   on their own bills: Blue loses 30 points, and Amber none. It also reaches deals that Amber isn't
   in. Coral promises `aye` on 1 for Blue's `no` on 2, and Amber does the same again. Blue's promise
   lapses, while Coral can't call the deal off, and loses 30 for whipping `no` on 1.
4. **Holding a sitting early undoes a distant date.** A teacher who means to hold every sitting by
   hand opens with `first_sitting` on 1 March, and holds Monday's on 8 January. The next is then set
   for 9 January, so the week would play itself out before next week's lesson, unless they move it
   each time. NOTES.md has this rule, but README.md doesn't. Should the distant date stand?

Two gaps that README.md already gives the operator are still there: 2,000 wrong guesses at the
teachers' key were answered in 0.4 s, and a stranger made 603 accounts in 24 s.
