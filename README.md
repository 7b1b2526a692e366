# A Majority by Friday

A parliamentary game for a class, as a JSON service over HTTP. A teacher is the speaker of an
invented chamber, and each visitor leads a party. By day the leaders table bills and amendments,
strike deals, form coalitions and whip their members. Each night the service holds the votes and
publishes them. The party with the highest score after Friday's sitting wins.

## Running it

    stet build
    tmp/main

It listens on 127.0.0.1:8080 and keeps its data in data/. Set `HOST`, `PORT` and `DATA` to change
those, and `HOSTS` to the names that it's called by. This plays a first day, from another shell:

```sh
field() { python3 -c "import json, sys; print(json.load(sys.stdin)['$1'])"; }
join() { curl -s 127.0.0.1:8080/join --json "{\"name\":\"$1\",\"password\":\"a long password\"}" | field token; }
as() { curl -s -w '\n' -H "Authorization: Bearer $1" -X "$2" "127.0.0.1:8080$3" ${4:+--json "$4"}; }

tess=$(join tess) ann=$(join ann) bo=$(join bo)
made=$(as $tess POST /chambers '{"name":"Class 9B"}')
c=/chambers/$(echo "$made" | field id) code=$(echo "$made" | field code)
as $ann POST /parties "{\"code\":\"$code\",\"name\":\"Amber\"}"
as $bo POST /parties "{\"code\":\"$code\",\"name\":\"Blue\"}"
as $tess POST $c/opening '{"seed":1}'

# Question 1 is tonight's vote of confidence, so the bill is 2 and the amendment is 3.
as $ann POST $c/bills '{"title":"Fresh Air","clauses":["free_buses","wind_farms"]}'
as $bo POST $c/amendments '{"bill":2,"change":{"replace":["free_buses","park_and_ride"]}}'
deal=$(as $bo POST $c/deals '{"party":"Amber","we":{"question":2,"vote":"aye"},"they":{"question":3,"vote":"aye"}}' | field id)
as $ann POST $c/deals/$deal/acceptance
as $bo PUT $c/questions/2/whip '{"whip":"no"}'  # Bo goes back on his word.

as $tess POST $c/sittings '{"day":"monday"}'  # Or wait for the night.
as $ann GET $c/standings
```

### Teachers

A teacher is someone to whom you've given the key. Set `TEACHER_KEY` to 16 characters or more, and
make them random, since wrong guesses aren't limited:

    (umask 077; openssl rand -hex 16 > ~/teacher.key)
    TEACHER_KEY=$(cat ~/teacher.key) HOSTS=game.example.org tmp/main

`POST /chambers` then takes `{name, key}`, and gives 403 `not_a_teacher` unless the key is exactly
right. Nothing else needs it. To change it, restart with another. Chambers that exist carry on with
their speakers.

With no key, anyone who signs up may set up chambers, so the server only starts if it listens on a
loopback address and has no `HOSTS`. Set a key before you put a proxy in front of such a server. It
never starts with a key that's too short, or empty.

**Memory.** Allow 64 MB, plus 40 MB for each chamber, and set `STET_MEMORY` to that. So it's `104M`
for one chamber, `144M` for two, `184M` for three and `464M` for ten. Count a chamber until a day
after its speaker deletes it, even if its game is over. A speaker may have 20. With too little memory,
sittings and sign-ins get 503 or 507, for every class.

The rule was measured with 1, 2, 3 and 10 chambers of 40 parties. They had the longest names, a full
paper and every whip, deal and invitation each day, and every leader had used all of their
idempotency keys (below). A whole class could still log in at once.

**Sign-up stays open,** so that pupils can join. Anyone who can reach the server can make accounts,
and those take memory too.

## The rules

- **The house.** A chamber has 2 to 40 parties, each with 7 to 11 members. Each member has a
  district, and a loyalty of 3 to 15. The largest party is the first government.
- **Names.** Two parties' names can't differ just by case, by invisible characters or by the spacing
  between words. They can differ by letters that look alike, such as a Latin and a Cyrillic A, or by
  a space within a word, as in "Am ber". The speaker can remove such a party, but only before opening.
  A character is *invisible* if Unicode calls it a format character (Cf) or default ignorable, or if
  it's the Khitan filler, U+16FE4. Accents are visible, so "Rose" and "Rosé" are two names. A new name
  or title needs a visible character, but those that are already saved play on.
- **Petitions.** There are eight topics, each with two opposed clauses and a compromise. Every
  district sends two petitions on Monday, and about half send another on each later day. A petition
  asks for a clause, with a strength of 1 to 5. Each point of strength adds 3 to the district's
  *mood* if that clause is law, 1 for the compromise, −1 for no law and −3 for the opposite.
- **Business.** Each day a party may table one bill, of up to four clauses on different topics, and
  three amendments, which add, strike or replace a clause. A new law repeals the old one on its topic.
- **The sitting.** Bills are taken in the order that they were tabled: first a bill's amendments, in
  order, and then the bill as amended. An amendment falls without a vote if an earlier one removed
  its clause, or added one on its topic. A motion needs more ayes than noes.
- **The next sitting.** If the speaker holds a sitting over 12 hours before the time that was set,
  that time stands for the next one. So set a distant date to hold every sitting in a lesson.
  Otherwise the next is at that time of day, on the first day that puts it over 12 hours away.
- **Confidence.** Each night ends with a vote on the government. If there are more noes than ayes,
  it falls. A coalition then takes office (below), or else the next largest party does, alone.
- **Pressure.** On a bill or an amendment, the pressure from home is how much it would change the
  district's mood. On confidence, it's the mood less what a compromise on every petition would give.
  Above 0 it's for the motion, and below 0 against.
- **Whips.** A leader tells their members `aye`, `no`, `abstain` or `free`. A member obeys unless
  the pressure the other way is greater than their loyalty. On a free vote they follow the pressure.
  A leader who gives no whip keeps their promise, or else is for their own motion, or else allows a
  free vote. Challengers and partners have their own defaults on confidence (below).
- **Deals.** A deal swaps two promises about today's whips. A party may have ten offers a day. Whips
  and deals are secret until the sitting. Each promise that a leader breaks costs each of their
  members 3 loyalty, from the next day on. An offer gets 409 `already_offered` if the two parties
  have an open offer or a deal with the same two promises, whichever of them proposed it. One that
  was withdrawn or turned down may be made again.
- **Score.** A party gets ten times its districts' average mood, 15 for each night that it survives
  as the governing party (60 on Friday), 10 for each as a partner (40 on Friday), and −30 for each
  broken promise.

### Withdrawing

Until the sitting, a leader can take back their own bill or amendment with
`DELETE …/questions/:number`, which gives 204 and has no penalty of its own. As with the speaker's
ruling, the question leaves the paper, a bill takes its amendments with it, and their places in the
day's allowance are free again. Whips and open offers on them go too. Whatever is tabled next gets a
new number, and goes last.

**An accepted deal stands,** though a ruling would end it. Each of the mover's own promises about
what they withdrew is `broken`, whatever vote it named, even if it's about an amendment that went
with their bill. That's published and punished at the sitting, unless a ruling on the deal's other
question ends the deal first. Other parties' promises about what was withdrawn lapse. Tabling the
same words again changes neither, and a promise about any other question is judged as usual.

A leader is refused by the first of these that applies, and then nothing changes:

| Error | When |
|-|-|
| 409 `not_in_session` | It's before the opening, or after Friday |
| 404 | The question isn't on tonight's paper |
| 409 `always_held` | It's the vote of confidence |
| 403 `speaker_only` | Another party moved it, even as an amendment to the caller's bill |
| 409 `amendment_pending` | It's a bill, and another party's amendment to it is on the paper |

### Coalitions

- **Invitations.** A leader may invite other parties to govern under theirs. Either side can end an
  open invitation, which may then be sent again, but nobody can end an accepted one. Only its two
  parties know of it before the sitting, and none outlasts that. They don't count as offers.
- **The promise.** To accept is to promise the inviter tonight's whip on confidence: `aye` if the
  inviter governs, and otherwise `no`. It's published after the deals' promises, and judged and
  punished as they are. The inviter promises nothing.
- **Whips.** A *challenger* is a party, other than the governing one, whose invitation was accepted
  today. With no whip and no promise on confidence, a challenger is whipped `no`, and any other
  partner in government `aye`.
- **If the government survives,** its partners are the old ones and those who accepted its
  invitation, so long as their whip was `aye`. They score for that night, and need no new invitation.
  A partner with any other whip leaves, which breaks no promise in itself.
- **If it falls,** its partners go out with it. Each challenger whose whip was `no` forms a coalition
  with those who accepted its invitation and kept that promise, if any did. The coalition with the
  most seats takes office, even without a majority, and its challenger governs. Rebels' seats count.
  A tie goes to the larger challenger, and then to the one that joined first. Old partners may be in
  it, or lead it. Taking office scores nothing that night.

The standings and a night's `confidence` list the `partners` in office after the sitting. A request
gets 409 with the first of these that applies:

| Error | When |
|-|-|
| `in_office` | Anyone invites the governing party, or it invites one of its partners |
| `already_committed` | A party that has accepted today sends an invitation or accepts another, or a party accepts while it has one out |
| `already_invited` | The caller already has one out to that party |

**An example.** Blue governs with 11 seats. Amber has 9, Coral 10, and Dusk and Elm 11 each. The laws
leave no member under pressure, and nobody gives a whip.

1. Amber sends `POST …/invitations` with `{"party":"Dusk"}`, and gets
   `{"id":…,"from":"Amber","to":"Dusk","status":"open"}`. Dusk finds it in `GET …/invitations`, and
   sends `POST …/invitations/:invitation/acceptance`. Coral and Elm agree in the same way, unknown to
   the others.
2. That night all four are whipped `no`, and Blue falls by 11 to 41. Coral and Elm have 21 seats to
   Amber and Dusk's 20, so the `successor` is Coral, with `partners` `["Elm"]`.
3. The next night Coral survives by 21 to 0. It scores 15, and Elm 10.

Had Elm whipped `abstain` on the first night, it would have lost 30 points for its broken promise,
and Amber would have taken office with Dusk.

### Limits

- A mover may withdraw an amendment that a rival wanted, or table a bill afresh at the last moment,
  which clears the whips on it. So leaders should reread the paper before the sitting.
- One pupil can found parties from several accounts. The speaker should remove those before opening.
- A move of the sitting applies to whichever is next when it arrives, even if one has just been held.
- Names follow no Turkish rules of case, so "IŞIK" and "Işık" are two. Names that differ only by the
  Scottish and Welsh flags count as one.

## Routes

`POST /join` and `POST /login` take `{name, password}`, and return a `token` to send as a bearer
token. `POST /logout` ends it, and `DELETE /me` deletes the account. Errors are `{error, message}`.
Below, `…` is `/chambers/:id`, and "all" is that chamber's speaker and leaders.

| Route | Who | What |
|-|-|-|
| `GET /clauses` | anyone | The clauses that bills are drafted from |
| `POST /chambers` | teacher | `{name, key}`. Sets up a chamber, with you as speaker, and gives its `code` |
| `POST /parties` | signed in | `{code, name}`. Founds a party, before the chamber opens |
| `GET /chambers`, `GET …` | all | Your chambers, with their parties and next sitting |
| `GET …/members` | all | Members, with their loyalty and their districts' petitions |
| `GET …/paper` | all | Tonight's questions. A leader also sees their own whips |
| `GET …/sittings/:day` | all | A night's results, laws, promises and vote of confidence |
| `GET …/votes/:number` | all | Each member's vote, whip, pressure and loyalty |
| `GET …/standings` | all | The government and its partners, the laws and the scores |
| `POST …/bills` | leader | `{title, clauses}` |
| `POST …/amendments` | leader | `{bill, change}`, with `{add: c}`, `{strike: c}` or `{replace: [old, new]}` |
| `DELETE …/questions/:number` | leader | Withdraws your own bill or amendment |
| `PUT …/questions/:number/whip` | leader | `{whip}`. Returns the forecast |
| `GET …/questions/:number/forecast` | leader | How your own members would vote, if it were put first |
| `GET …/deals`, `POST …/deals` | leader | `{party, we: {question, vote}, they: {question, vote}}` |
| `POST …/deals/:deal/acceptance` | leader | Accepts an offer |
| `DELETE …/deals/:deal` | leader | Withdraws an offer, or turns one down |
| `GET …/invitations`, `POST …/invitations` | leader | `{party}`. Lists yours, oldest first, or asks that party to govern under yours |
| `POST …/invitations/:invitation/acceptance` | leader | Accepts an invitation |
| `DELETE …/invitations/:invitation` | leader | Withdraws an open invitation, or turns one down |
| `POST …/removals` | speaker | `{party}`. Removes a party, before the chamber opens |
| `POST …/opening` | speaker | `{first_sitting?, seed?}`. Elects the house. It sits daily at that time, or at midnight UTC |
| `DELETE …/questions/:number` | speaker | Rules a bill or an amendment out of order |
| `POST …/sittings` | speaker | `{day}`. Holds today's sitting now, so a week can fit in a lesson |
| `PUT …/next-sitting` | speaker | `{at}`. Moves the next sitting, as for a weekend |
| `DELETE …` | speaker | Deletes the chamber |

### Retries

Send a request with an `Idempotency-Key` header, and for a day a repeat of it gets the first reply
and does nothing. So a retry in that time never sets up, tables, offers or holds anything twice. If
the first reply was too large to keep, the repeat gets 409 `already_done`.

- **An account may use 300 keys in 24 hours,** which covers a whole week's allowance of bills,
  amendments, offers and invitations. After that, a request with a new key gets 429 `too_many` and
  does nothing. Repeats still get their replies, and requests without the header still work.
- **Whips and acceptances ignore the header,** as do signing up, logging in and logging out. They use
  up no key, and run each time. So a late retry of a whip replaces a newer whip on that question.

## What's proved, and what isn't

**Proved of every sitting that's saved,** whichever route or job saves it:
- Every vote has one ballot for each seat, and each ballot is in exactly one of the three totals.
- A ballot has its own member's loyalty and pressure, worked out as above from the laws and the bill
  as they then stood. Its whip is the one saved for their party, or else the default above.
- A member rebels only if that pressure outweighs that loyalty, and always follows such pressure.
  On a free vote they follow any pressure, and abstain if there's none.
- Every bill and amendment on the paper is taken, in order. An amendment falls if an earlier one to
  its bill removed its clause, and never falls unless an earlier one on its topic was carried. That
  it falls once an earlier one has added a clause on its topic is only tested.
- Bills and laws change by just the motions that had more ayes than noes. So a carried bill is
  enacted, and a law is lost only to a later carried bill on its topic.
- A government falls exactly when it has more noes than ayes, and a different party takes office.
- If it survives, its partners are the parties that were whipped `aye` and either were partners
  already or accepted its invitation.
- If it falls, office goes to the largest coalition that kept its word, with ties settled as above.
  If there's no such coalition, one party takes office alone.
- The promises that it publishes are those of the accepted deals and then of the accepted
  invitations, once each. A promise is broken if its maker withdrew its question. Any other lapses
  if its question got no vote, is kept if the party was whipped as promised, and is broken if not.
- The laws, the government, its partners, the broken promises and the nights in office change as its
  record says, and the chamber moves on to the next day, or ends after Friday.

**Proved of every route and job,** and also checked at every save:
- A published sitting never changes, short of its chamber's being deleted, so no day sits twice.
- Once elected, a house changes only with a sitting, and its members keep their seats and parties.
  No petition is lost or changed.
- Only a party's leader sets its whips, makes its promises or tables business in its name.
  Nobody can reword or reorder what's been tabled.
- Before the sitting, only its mover or the speaker can take a bill or an amendment off the paper.
  Its number never comes back, and a sitting votes only on what's on the paper.
- Nobody else can remove your whip, and no third party can remove an open offer, while the questions
  concerned are on the paper. A mover can still clear both by withdrawing their question, and then
  table the same words again.
- An accepted deal ends only with the sitting, the speaker's ruling on one of its questions, or the
  chamber's deletion. A withdrawal never ends one.
- A leader who takes a question off the paper has each of their promises about it marked to be
  broken. Nothing else marks a promise, or takes a mark off.
- Only a party's leader sends an invitation in its name, and only the invited leader accepts it.
  Only those two can end it, and only while it's open. Otherwise it lasts until the sitting, or until
  the chamber is deleted.
- A party that has accepted an invitation can't send one or accept another, and a party with one out
  can't accept.
- A chamber keeps its speaker, who alone deletes it, or removes a party before it opens. Nobody
  takes over a party, and only its leader can step down.
- A chamber keeps its name, and its code changes only when its speaker removes a party.
- No new offer has the same two promises as an open offer or a deal.
- Only the speaker moves a sitting. A game doesn't end midweek, or start again, short of deletion.
- Holding a sitting never sets the next for before the time that had been set.
- No whip, deal or invitation outlasts its day's sitting, and a deleted chamber leaves no row in the
  game's tables.

**Proved of requests:**
- Where the server has a key, its check accepts that and nothing else. No code outside
  src/state.stet can add a chamber without passing the check.
- A bill or an amendment is saved with the words that were sent, in the name of the sender's party.
- While the chamber is in session, a leader can withdraw their own amendment, or their own bill if no
  rival has an amendment to it, and nothing else. A refused withdrawal changes nothing.
- A withdrawal or a ruling takes just that question off the paper, with any amendments to it. The
  rest keeps its words and its order.

**Proved of replies:**
- A published vote shows each member beside their own seat's ballot, with the recorded totals.
- Every field of a night's summary is as recorded: who moved what, the titles and clauses, the
  results and totals, the laws, the promises, the government's fate and the partners.
- A chamber's page has its own name and parties, and its code for the speaker alone. The paper has
  each question's mover and words, a deal has its partner and terms, and an invitation has its
  parties and status.
- No `GET` of a chamber or its pages depends on another party's whips, or on deals or invitations
  that the caller isn't in. Nor does the reply to a whip, an offer, an invitation, an acceptance, a
  withdrawal, a bill, an amendment or a ruling, even if it's a refusal. This holds for every caller,
  including the speaker and the other party to a deal or an invitation.
- A whip, a deal or an invitation changes nothing that those outside it can read before the sitting.
- The check that admits people to a chamber gives an outsider the 404 that a missing chamber gets.

**Where the proofs stop.** They trust Stet's store and sign-in, and say nothing of a call that
panics, or of rows that were saved before a rule was written. The proofs of requests and replies
cover the functions that the routes call. They trust each route to pass on its real caller and what
was sent, and to send back the function's answer.

src/secrecy.stet says which routes the secrecy proofs cover, and is proved to list every route. Those
proofs leave out the time that's in a new deal's or invitation's id. They also leave out how long a
reply takes, which grows with the number of deals and invitations in the chamber.

**Only checked at every save:** only the speaker holds a sitting early, and a speaker has at most 20
chambers.

**Only tested:**
- That a whip or an offer is saved as it was sent. The proofs of a sitting start from what's saved.
- That valid requests are accepted, and that a sitting is held when it's due, even with crashes and
  a bad disk.
- That repeated moves stop adding to the store, that a retry does nothing twice, and the rule for
  memory. `slow/run slow/*.stet` tries a flood of moves and that rule on the built server, and takes
  about 20 minutes.
- That a distant date is saved as the very time of the next sitting, and not a later one.
- The daily limits on bills, amendments and offers, and that an amendment has to fit its bill.
- Elections, new petitions, forecasts, scores, which party is next in line, and that the ids of
  deals and invitations are in the order that they were sent. Generated weeks are compared with a
  plain model of the withdrawals, the votes, the coalitions, the succession and the scores.
- Finding a party by its name, which refusal an invitation gets, and that `in_office` and
  `already_invited` are given at all.
- Which refusal a withdrawal gets, and that it frees the day's allowance and clears the question's
  whips and open offers.
- The members, the standings, and any part of a reply that isn't named above, such as the whips on
  your paper, a deal's status or a new bill's number. Reading and writing JSON.
- Reading the key from the settings and from a request, and refusing to start. That the key is in no
  reply, log or saved data, though the compiler lets only src/teachers.stet read the operator's copy.
- That parties' names differ visibly, and that a deleted account leaves all of its chambers.
- Secrecy on the other routes, and after a sitting. Whole servers with and without a secret are
  compared, and each route is called from another class.
- Leaders who act at once or race a sitting, and a full week with 40 parties.
