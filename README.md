# A Majority by Friday

This is a parliamentary game for a class, which runs as a JSON service over HTTP. A teacher is the
speaker of an invented chamber, and each pupil leads a party. By day the leaders propose laws, strike
deals and tell their members how to vote. The members are simulated, and may rebel if their districts
want something else badly enough. Each night the service holds the votes and publishes them. The
party with the highest score after Friday wins.

The game borrows these words from parliament:

- A **bill** is a proposed law, made of ready-written clauses. An **amendment** is a change to a bill.
- To **table** a bill or an amendment is to put it forward for a vote. The party that does so is its
  **mover**.
- A **question**, or motion, is anything that's put to a vote, and each has a number. It's a bill, an
  amendment, or the nightly **vote of confidence** on whether the government stays in office.
- **The paper** is the list of tonight's questions.
- A **whip** is a leader's instruction to their members on how to vote on one question. **Aye** means
  yes, and a member who votes against the whip **rebels**.
- A **sitting** is one night's voting.
- A **ruling** is the speaker's decision to take a bill or an amendment off the paper.

## Playing a first day

Build the server, and start it:

    stet build
    tmp/main

Then run this in another shell. It needs curl and Python, and a server where its three names are
still free.

```sh
field() { python3 -c "import json, sys; print(json.load(sys.stdin)['$1'])"; }
rows() { python3 -c "import json, sys; [print('$2'.format(**row)) for row in json.load(sys.stdin)['$1']]"; }
join() { curl -s 127.0.0.1:8080/join --json "{\"name\":\"$1\",\"password\":\"a long password\"}" | field token; }
as() { curl -s -H "Authorization: Bearer $1" -X "$2" "127.0.0.1:8080$3" ${4:+--json "$4"}; }

# Tess sets up a chamber. Ann and Bo use its code to found parties, and she opens it.
tess=$(join tess) ann=$(join ann) bo=$(join bo)
made=$(as $tess POST /chambers '{"name":"Class 9B"}')
c=/chambers/$(echo "$made" | field id) code=$(echo "$made" | field code)
as $ann POST /parties "{\"code\":\"$code\",\"name\":\"Amber\"}" > /dev/null
as $bo POST /parties "{\"code\":\"$code\",\"name\":\"Blue\"}" > /dev/null
as $tess POST $c/opening '{"seed":1}' > /dev/null

# Question 1 is tonight's vote of confidence, so Ann's bill is 2 and Bo's amendment is 3.
as $ann POST $c/bills '{"title":"Fresh Air","clauses":["free_buses","wind_farms"]}' > /dev/null
as $bo POST $c/amendments '{"bill":2,"change":{"replace":["free_buses","park_and_ride"]}}' > /dev/null

# Bo offers to back the bill if Ann backs the amendment. She accepts, but he whips against it.
deal=$(as $bo POST $c/deals '{"party":"Amber","we":{"question":2,"vote":"aye"},"they":{"question":3,"vote":"aye"}}' | field id)
as $ann POST $c/deals/$deal/acceptance > /dev/null
as $bo PUT $c/questions/2/whip '{"whip":"no"}' > /dev/null

# Tess holds the sitting without waiting for the night, and Ann reads what happened.
as $tess POST $c/sittings '{"day":"monday"}' > /dev/null
as $ann GET $c/sittings/monday | rows bills '{title}: {result} by {tally[ayes]} to {tally[noes]}'
as $ann GET $c/sittings/monday | rows promises '{by} promised {vote} on {question}: {verdict}'
as $ann GET $c/standings | rows parties '{place}. {party}: {score[total]} points'
```

It prints this:

```text
Fresh Air: carried by 12 to 8
Blue promised aye on 2: broken
Amber promised aye on 3: kept
1. Blue: -48 points
2. Amber: -74 points
```

Ann kept her word, and Bo's amendment was carried. Bo broke his, which cost him 30 points and didn't
even stop the bill, since four of his members rebelled. So `wind_farms` and `park_and_ride` are now
law. Blue also lost the vote of confidence, and Amber governs on Tuesday. Both scores are below 0
because most of the districts' petitions are still unanswered.

## Running it for a class

The server listens on 127.0.0.1:8080 and keeps its data in data/. Set `HOST`, `PORT` and `DATA` to
change those, and set `HOSTS` to the names that it's called by.

### Teachers

A teacher is someone to whom you've given the key. Set `TEACHER_KEY` to 16 characters or more, and
make them random, since wrong guesses aren't limited:

    (umask 077; openssl rand -hex 16 > ~/teacher.key)
    TEACHER_KEY=$(cat ~/teacher.key) HOSTS=game.example.org tmp/main

`POST /chambers` then takes `{name, key}`, and gives 403 `not_a_teacher` unless the key is exactly
right. Nothing else needs it. To change it, restart with another. Chambers that exist carry on with
their speakers.

With no key, anyone who signs up may set up chambers, so the server only starts if it listens on a
loopback address and has no `HOSTS`. Set a key before you put a proxy in front of such a server. It
never starts with a key that's too short, or empty.

### Memory

Allow 64 MB, plus 40 MB for each chamber, and set `STET_MEMORY` to that. So it's `104M`
for one chamber, `144M` for two, `184M` for three and `464M` for ten. Count a chamber until a day
after its speaker deletes it, even if its game is over. A speaker may have 20 chambers. With too
little memory, sittings and sign-ins get 503 or 507, for every class.

The rule was measured with 1, 2, 3 and 10 chambers of 40 parties. They had the longest names, a full
paper and every whip, deal and invitation each day, and every leader had used all of their
idempotency keys (below). A whole class could still log in at once.

Sign-up stays open, so that pupils can join. Anyone who can reach the server can make accounts,
and those take memory too.

## The rules

- **The house.** A chamber has 2 to 40 parties, each with 7 to 11 members. Each member has a
  district, and a loyalty of 3 to 15. The largest party is the first government.
- **Names.** Two parties' names can't differ just by case, by invisible characters or by the spacing
  between words. They can differ by letters that look alike, such as a Latin and a Cyrillic A, or by
  a space within a word, as in "Am ber". The speaker can remove such a party, but only before opening.
  A character is *invisible* if Unicode calls it a format character (Cf) or default ignorable, or if
  it's the Khitan filler, U+16FE4. Accents are visible, so "Rose" and "Rosé" are two names. A name or a
  title has 1 to 80 characters. A new one needs a visible character, but those that are already saved
  play on.
- **Petitions.** There are eight topics, each with two opposed clauses and a compromise. Every
  district sends two petitions on Monday, and about half send another on each later day. A petition
  asks for a clause, with a strength of 1 to 5. Each point of strength adds 3 to the district's
  *mood* if that clause is law, 1 for the compromise, −1 for no law and −3 for the opposite.
- **Business.** Each day a party may table one bill, of up to four clauses on different topics, and
  three amendments, which add, strike or replace a clause. A new law repeals the old one on its topic.
- **The sitting.** Bills are taken in the order that they were tabled: first a bill's amendments, in
  order, and then the bill as amended. An amendment falls without a vote if an earlier one removed
  its clause, or added one on its topic. A bill or an amendment needs more ayes than noes.
- **The next sitting.** If the speaker holds a sitting over 12 hours before the time that was set,
  that time stands for the next one. So set a distant date to hold every sitting in a lesson.
  Otherwise the next is at that time of day, on the first day that puts it over 12 hours away.
- **Confidence.** Each night ends with a vote on the government. If there are more noes than ayes,
  it falls. A coalition then takes office (below), or else the next largest party does, alone.
- **Pressure.** On a bill or an amendment, the pressure from home is how much it would change the
  district's mood. On confidence, it's the mood less what a compromise on every petition would give.
  Above 0 it's for the motion, and below 0 against.
- **Whips.** A leader tells their members `aye`, `no`, `abstain` or `free`. A member obeys unless
  the pressure the other way is greater than their loyalty. On a free vote they follow the pressure.
  A leader who gives no whip keeps their promise, or else is for their own motion, or else allows a
  free vote. Challengers and partners have their own defaults on confidence (below).
- **Deals.** A deal swaps two promises about today's whips. A party may have ten offers a day. An
  offer gets 409 `already_offered` if the two parties have an open offer or a deal with the same two
  promises, whichever of them proposed it. One that was called off or turned down may be made again.
- **Promises.** A promise is `kept` or `broken` by the leader's whip, whatever the rebels do, and has
  `lapsed` if its question gets no vote (but see Withdrawing). Each promise that a leader breaks costs
  each of their members 3 loyalty, from the next day on.
- **Secrets.** Whips, deals and invitations are secret until the sitting, even from the speaker. An
  offer or an invitation that's never accepted is never published.
- **Score.** A party gets ten times its districts' average mood, 15 for each night that it survives
  as the governing party (60 on Friday), 10 for each as a partner (40 on Friday), and −30 for each
  broken promise.

### Withdrawing

Until the sitting, a leader can take back their own bill or amendment with
`DELETE …/questions/:number`, which gives 204 and has no penalty of its own. As with the speaker's
ruling, the question leaves the paper, a bill takes its amendments with it, and their places in the
day's allowance are free again. Whips and open offers on them go too. Whatever is tabled next gets a
new number, and goes last.

**An accepted deal stands,** though a ruling would end it. Each of the mover's own promises about
what they withdrew is `broken`, whatever vote it named, even if it's about an amendment that went
with their bill. That's published and punished at the sitting, unless a ruling on the deal's other
question ends the deal first. Other parties' promises about what was withdrawn lapse. Tabling the
same words again changes neither, and a promise about any other question is judged as usual.

A leader is refused by the first of these that applies, and then nothing changes:

| Error | When |
|-|-|
| 409 `not_in_session` | It's before the opening, or after Friday |
| 404 | The question isn't on tonight's paper |
| 409 `always_held` | It's the vote of confidence |
| 403 `speaker_only` | Another party moved it, even as an amendment to the caller's bill |
| 409 `amendment_pending` | It's a bill, and another party's amendment to it is on the paper |

### Coalitions

- **Invitations.** A leader may invite other parties to govern under theirs. Either side can end an
  open invitation, which may then be sent again, but nobody can end an accepted one. Only its two
  parties know of it before the sitting, and none outlasts that. They don't count as offers.
- **The promise.** To accept is to promise the inviter tonight's whip on confidence: `aye` if the
  inviter governs, and otherwise `no`. It's published after the deals' promises, and judged and
  punished as they are. The inviter promises nothing.
- **Whips.** A *challenger* is a party, other than the governing one, whose invitation was accepted
  today. With no whip and no promise on confidence, a challenger is whipped `no`, and any other
  partner in government `aye`.
- **If the government survives,** its partners are the old ones and those who accepted its
  invitation, so long as their whip was `aye`. They score for that night, and need no new invitation.
  A partner with any other whip leaves, which breaks no promise in itself.
- **If it falls,** its partners go out with it. Each challenger whose whip was `no` forms a coalition
  with those who accepted its invitation and kept that promise, if any did. The coalition with the
  most seats takes office, even without a majority, and its challenger governs. Rebels' seats count.
  A tie goes to the larger challenger, and then to the one that joined first. Old partners may be in
  it, or lead it. Taking office scores nothing that night.

The standings and a night's `confidence` list the `partners` in office after the sitting. A request
gets 409 with the first of these that applies:

| Error | When |
|-|-|
| `in_office` | Anyone invites the governing party, or it invites one of its partners |
| `already_committed` | A party that has accepted today sends an invitation or accepts another, or a party accepts while it has one out |
| `already_invited` | The caller already has one out to that party |

**An example.** Blue governs with 11 seats. Amber has 9, Coral 10, and Dusk and Elm 11 each. The laws
leave no member under pressure, and nobody gives a whip.

1. Amber sends `POST …/invitations` with `{"party":"Dusk"}`, and gets
   `{"id":…,"from":"Amber","to":"Dusk","status":"open"}`. Dusk finds it in `GET …/invitations`, and
   sends `POST …/invitations/:invitation/acceptance`. Coral and Elm agree in the same way, unknown to
   the others.
2. That night all four are whipped `no`, and Blue falls by 11 to 41. Coral and Elm have 21 seats to
   Amber and Dusk's 20, so the `successor` is Coral, with `partners` `["Elm"]`.
3. The next night Coral survives by 21 to 0. It scores 15, and Elm 10.

Had Elm whipped `abstain` on the first night, it would have lost 30 points for its broken promise,
and Amber would have taken office with Dusk.

### Limits

- A mover may withdraw an amendment that a rival wanted, or table a bill afresh at the last moment,
  which clears the whips on it. So leaders should reread the paper before the sitting.
- One pupil can found parties from several accounts. The speaker should remove those before opening.
- A move of the sitting applies to whichever is next when it arrives, even if one has just been held.
- Names follow no Turkish rules of case, so "IŞIK" and "Işık" are two. Names that differ only by the
  Scottish and Welsh flags count as one.

## Routes

`POST /join` and `POST /login` take `{name, password}`, and return a `token` to send as a bearer
token. `POST /logout` ends it, and `DELETE /me` deletes the account. Errors are `{error, message}`.
Below, `…` is `/chambers/:id`, and "all" is that chamber's speaker and leaders.

| Route | Who | What |
|-|-|-|
| `GET /clauses` | anyone | The clauses that bills are drafted from |
| `POST /chambers` | teacher | `{name, key}`. Sets up a chamber, with you as speaker, and gives its `code` |
| `POST /parties` | signed in | `{code, name}`. Founds a party, before the chamber opens |
| `GET /chambers`, `GET …` | all | Your chambers, with their parties and next sitting |
| `GET …/members` | all | Members, with their loyalty and their districts' petitions |
| `GET …/paper` | all | Tonight's questions. A leader also sees their own whips |
| `GET …/sittings/:day` | all | A night's results, laws, promises and vote of confidence |
| `GET …/votes/:number` | all | Each member's vote, whip, pressure and loyalty |
| `GET …/standings` | all | The government and its partners, the laws and the scores |
| `POST …/bills` | leader | `{title, clauses}` |
| `POST …/amendments` | leader | `{bill, change}`, with `{add: c}`, `{strike: c}` or `{replace: [old, new]}` |
| `DELETE …/questions/:number` | leader | Withdraws your own bill or amendment |
| `PUT …/questions/:number/whip` | leader | `{whip}`. Returns the forecast |
| `GET …/questions/:number/forecast` | leader | How your own members would vote, if it were put first |
| `GET …/deals`, `POST …/deals` | leader | `{party, we: {question, vote}, they: {question, vote}}` |
| `POST …/deals/:deal/acceptance` | leader | Accepts an offer |
| `DELETE …/deals/:deal` | leader | Calls off an offer, or turns one down |
| `GET …/invitations`, `POST …/invitations` | leader | `{party}`. Lists yours, oldest first, or asks that party to govern under yours |
| `POST …/invitations/:invitation/acceptance` | leader | Accepts an invitation |
| `DELETE …/invitations/:invitation` | leader | Calls off an open invitation, or turns one down |
| `POST …/removals` | speaker | `{party}`. Removes a party, before the chamber opens, and changes the `code` |
| `POST …/opening` | speaker | `{first_sitting?, seed?}`. Elects the house. It sits daily at that time, or at midnight UTC |
| `DELETE …/questions/:number` | speaker | Rules a bill or an amendment out of order |
| `POST …/sittings` | speaker | `{day}`. Holds today's sitting now, so a week can fit in a lesson |
| `PUT …/next-sitting` | speaker | `{at}`. Moves the next sitting, as for a weekend |
| `DELETE …` | speaker | Deletes the chamber |

### Retries

Send a request with an `Idempotency-Key` header, and for a day a repeat of it gets the first reply
and does nothing. So a retry in that time never sets up, tables, offers or holds anything twice. If
the first reply was too large to keep, the repeat gets 409 `already_done`.

- **An account may use 300 keys in 24 hours,** which covers a whole week's allowance of bills,
  amendments, offers and invitations. After that, a request with a new key gets 429 `too_many` and
  does nothing. Repeats still get their replies, and requests without the header still work.
- **Whips and acceptances ignore the header,** as do signing up, logging in and logging out. They use
  up no key, and run each time. So a late retry of a whip replaces a newer whip on that question.

## What's proved, and what's only tested

A rule that's *proved* has been checked by the compiler for every possible input. One that's *only
tested* has been tried on examples.

SPEC.md's three rules are proved of every sitting that's saved:

1. **Each member is counted exactly once in every vote.** A vote has one ballot for each seat, and
   each ballot is in exactly one of the three totals.
2. **An amendment falls without a vote if an earlier one removed the clause it changes.** It never
   falls unless an earlier amendment to its bill, on the same topic, was carried.
3. **A member rebels only when the recorded pressure from home outweighs their loyalty.** They always
   follow such pressure. Both numbers are their own, and are worked out as above from the laws and the
   bill as they then stood.

### Votes and laws
These are proved:
- A member's whip is the one that was saved for their party, or else the default above. On a free
  vote they follow any pressure, and abstain if there's none.
- Only a party's leader sets its whips. Nobody else can lift one while its question is on the paper.
- A sitting takes every bill and amendment on the paper in order, and votes on nothing that isn't there.
- Bills and laws change by just the motions that had more ayes than noes.
- The laws, the government, its partners, the broken promises and the nights in office change only
  with a sitting, and as its record says. Members keep their seats, parties and petitions.

Elections, new petitions, forecasts and scores are only tested, and so is saving a whip as it was sent.

### Tabling and withdrawing
These are proved:
- Only a party's leader tables business in its name. It's saved with the words that they sent, and
  nobody can reword or reorder it.
- Before the sitting, only its mover or the speaker can take a question off the paper. Just that
  question goes, with any amendments to it, and its number never comes back.
- While the chamber is in session, a leader can withdraw their own amendment, or their own bill if no
  rival has an amendment to it, and nothing else. A refused withdrawal changes nothing.

The daily limits are only tested, as is the rule that an amendment has to fit its bill, or falls once
an earlier one has added a clause on its topic. So is which refusal a withdrawal gets, and that it
frees the day's allowance and clears the question's whips and open offers.

### Deals and promises
These are proved:
- Only a party's leader makes its promises, and no new offer repeats an open offer or a deal.
- No third party can end an open offer while its questions are on the paper. An accepted deal ends
  only with the sitting, a ruling on one of its questions, or the chamber's deletion.
- A sitting publishes the promises of the accepted deals and then of the accepted invitations, once
  each. A promise is broken if its maker withdrew its question. Any other lapses if its question got
  no vote, is kept if the party was whipped as promised, and is broken if not.

The limit of ten offers is only tested, and so is saving an offer as it was sent.

### Governments and coalitions
These are proved:
- Only a party's leader sends an invitation in its name, and only the invited leader accepts it. Only
  those two can end it, and only while it's open. Otherwise it lasts until the sitting, or until the
  chamber is deleted.
- A party that has accepted an invitation can't send one or accept another, and a party with one out
  can't accept.
- A government falls exactly when it has more noes than ayes, and a different party takes office.
  That party leads the largest coalition that kept its word, with ties settled as above, or governs
  alone if there's no such coalition.
- If the government survives, its partners are the parties that were whipped `aye` and either were
  partners already or accepted its invitation.

Which party is next in line is only tested. So is which refusal an invitation gets, and that
`in_office` and `already_invited` are given at all.

### The week
These are proved:
- Each sitting moves the chamber on to the next day, or ends the game after Friday. No whip, deal or
  invitation outlasts it.
- Unless its chamber is deleted, a published sitting never changes, so no day sits twice. Nor does a
  game end midweek, or start again.
- Only the speaker moves a sitting, and holding one never sets the next for before the time that had
  been set.

That only the speaker holds a sitting early is checked at every save, and isn't proved. It's only
tested that a sitting is held when it's due, even with crashes and a bad disk, and that a distant
date stays the very time of the next one.

### Chambers and accounts
These are proved:
- Where the server has a key, its check accepts that and nothing else. No code outside src/state.stet
  and src/rules/ can add a chamber without passing the check.
- A chamber keeps its name and its speaker, who alone deletes it, or removes a party before it opens.
  Its code changes only with such a removal.
- Nobody takes over a party, and only its leader can step down.
- A deleted chamber leaves no row in the game's tables.

The limit of 20 chambers is checked at every save, and isn't proved. It's only tested that parties'
names differ visibly, that a party is found by its name, and that a deleted account leaves all of its
chambers. So is reading the key, refusing to start without it, and keeping it out of replies, logs
and saved data, though the compiler lets only src/teachers.stet read the operator's copy.

### Secrecy
These are proved for every caller, including the speaker and the other party to a deal or an
invitation:
- No `GET` of a chamber or its pages depends on another party's whips, or on deals or invitations
  that the caller isn't in. Nor does the reply to a whip, an offer, an invitation, an acceptance, a
  calling off, a bill, an amendment, a withdrawal or a ruling, even if it's a refusal.
- A whip, a deal or an invitation changes nothing that those outside it can read before the sitting.
- The check that admits people to a chamber gives an outsider the 404 that a missing chamber gets.

src/secrecy.stet says which routes those proofs cover, and is proved to list every route. They leave
out the time that's in a new deal's or invitation's id. They also leave out how long a reply takes,
which grows with the number of deals and invitations in the chamber.

Secrecy on the other routes, and after a sitting, is only tested. Whole servers with and without a
secret are compared, and each route is called from another class.

### Replies
These are proved:
- A published vote shows each member beside their own seat's ballot, with the recorded totals, and
  every field of a night's summary is as recorded.
- A chamber's page has its own name and parties, and its code for the speaker alone. The paper has
  each question's mover and words, a deal has its partner and terms, and an invitation has its
  parties and status.

The rest of a reply is only tested, such as the members, the standings, the whips on your paper, a
deal's status and a new bill's number. So is reading and writing JSON, and that the ids of deals and
invitations are in the order that they were sent.

### Where the proofs stop
The proofs trust Stet's store and sign-in. They say nothing of a call that panics, or of rows that
were saved before a rule was written. The proofs about sittings and about who may change what cover
every route and job, and src/rules/ checks the latter again at every save. The proofs about requests
and replies cover the functions that the routes call. They trust each route to pass on its real
caller and what was sent, and to send back the function's answer.

These are only tested:
- Valid requests are accepted, even when leaders act at once or race a sitting, and in a full week
  with 40 parties.
- Generated weeks agree with a plain model of the withdrawals, the votes, the coalitions, the
  succession and the scores.
- A retry does nothing twice, repeated moves stop adding to the store, and the advised memory is
  enough. `slow/run slow/*.stet` tries a flood of moves and that memory on the built server, and takes
  about 20 minutes.
