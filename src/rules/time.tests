import ../house { Day }

test "a chamber ends with Friday's sitting, and with no other" {
  (today, ends) = (each(Day.all[1..]), each(false, true))
  var before = in_session()
  change_paper(edit before, business => business.day = today)
  refused = broken_rule(before, "tess", state => {
    sit(edit state)
    if ends {
      change_chamber(edit state, class => class.stage = :dissolved)
    }
  })

  expect (refused is none) == (ends == (today is :friday))
}

test "not even the speaker ends a chamber midweek, or revives one" {
  expect not is_allowed(
    "tess",
    state => change_chamber(edit state, class => class.stage = :dissolved),
  )

  var ended = in_session()
  ended.clear_day("c")
  change_chamber(edit ended, class => class.stage = :dissolved)
  sets_time = each(false, true)
  refused = broken_rule(ended, "tess", state => {
    state.save_paper("c", Paper.first())
    if sets_time {
      change_chamber(edit state, class => class.stage = :in_session(tonight))
    }
  })

  expect refused is not none
}

const outlasts = "no order outlasts its day, and no row outlasts its chamber"

type Order = whip | deal | invitation

test "no whip, deal or invitation outlasts the sitting" {
  (before, kept) = (in_session(), each(Order.all))
  expect outlasts == broken_rule(before, "tess", state => {
    sit(edit state)
    match kept {
      :whip => state.whips = copy before.whips
      :deal => state.deals = copy before.deals
      :invitation => state.invitations = copy before.invitations
    }
  })
}

type Leftover = house | paper | whips | deals | invitations | sittings

test "a deleted chamber leaves nothing behind" {
  (before, leftover) = (in_session(), each(Leftover.all))
  expect not is_allowed("tess", state => {
    state.remove_chamber("c")
    match leftover {
      :house => state.houses = copy before.houses
      :paper => state.papers = copy before.papers
      :whips => state.whips = copy before.whips
      :deals => state.deals = copy before.deals
      :invitations => state.invitations = copy before.invitations
      :sittings => state.sittings = copy before.sittings
    }
  })
}

test "only the speaker moves a sitting, or holds it early" {
  user = each(everyone)
  moves_it = is_allowed(
    user,
    state => change_chamber(edit state, class => class.stage = :in_session(tonight - 1h)),
  )
  expect moves_it == (user == "tess")

  early = broken_rule(in_session(), user, state => sit(edit state), now: tonight - 1ms)
  expect (early is none) == (user == "tess")
  expect broken_rule(in_session(), "", state => sit(edit state), now: tonight) is none
}

test "a sitting never brings the next one forward" {
  next = tonight + each(-1ms, 0ms, 24h)
  refused = broken_rule(in_session(), "tess", state => {
    sit(edit state)
    change_chamber(edit state, class => class.stage = :in_session(next))
  })

  expect (refused is none) == (next >= tonight)
}
