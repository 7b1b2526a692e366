import ../chamber { Leader }

fn add_chamber(edit state: State, id: Str, speaker: Str) {
  state.chambers.insert(id, Private(id, Chamber { name: "9B", speaker, code: id }))
}

test "a teacher has at most 20 chambers" {
  expect is_allowed("tess", state => for i in 1..20 { add_chamber(edit state, "{i}", "tess") })
  expect not is_allowed("tess", state => for i in 1..21 { add_chamber(edit state, "{i}", "tess") })
}

test "a row belongs to the chamber that it's filed under" {
  misfiled = Private("c", Chamber { name: "9C", speaker: "tess", code: "d" })
  expect not is_allowed("tess", state => state.chambers.put("d", misfiled))
}

const takes_a_place = "nobody takes another's place in a chamber"

test "nobody hands a party or the chair to someone else" {
  (user, before) = (each(everyone), each(gathering(), in_session()))
  expect broken_rule(
    before,
    user,
    state => change_chamber(edit state, class => class.speaker = "dee"),
  ) == takes_a_place
  expect broken_rule(
    before,
    user,
    state => change_chamber(edit state, class => class.leaders[0].account = "dee"),
  ) == takes_a_place

  steps_down = broken_rule(
    before,
    user,
    state => change_chamber(edit state, class => class.leaders[0].account = none),
  )
  expect (steps_down is none) == (user == "ann")
  expect (broken_rule(before, user, state => state.remove_chamber("c")) is none) == (user == "tess")
  expect (broken_rule(before, user, state => add_chamber(edit state, "d", "dee")) is none)
    == (user == "dee")
}

test "a visitor founds their own party, and only the speaker removes one" {
  user = each(everyone)
  founded = broken_rule(
    gathering(),
    user,
    state => change_chamber(edit state, class => class.add_party("dee", "Dusk")),
  )
  removed = broken_rule(
    gathering(),
    user,
    state => change_chamber(edit state, class => class.leaders.truncate(2)),
  )
  expect (founded is none) == (user == "dee") and (removed is none) == (user == "tess")
}

type Reshuffle = swap | add | remove | rename | reopen

test "an open chamber's parties stay as they are" {
  reshuffle = each(Reshuffle.all)
  expect takes_a_place
    == broken_rule(
      in_session(),
      each(everyone),
      state => change_chamber(edit state, class => match reshuffle {
        :swap => class.leaders.swap(0, 1)
        :add => class.leaders.push(Leader { party: "Dusk", account: "dee" })
        :remove => class.leaders.truncate(2)
        :rename => class.leaders[0].party = "Dusk"
        :reopen => class.stage = :gathering
      }),
    )
}

test "a chamber keeps its name, and its code unless the speaker removes a party" {
  (user, is_open) = (each(everyone), each(false, true))
  (renames, removes) = (each(false, true), each(false, true))
  before = if is_open { in_session() } else { gathering() }
  refused = broken_rule(before, user, state => change_chamber(edit state, class => {
    if renames { class.name = "Amber" } else { class.code = "d" }
    if removes { class.leaders.truncate(2) }
  }))

  expect (refused is none) == (user == "tess" and removes and not renames and not is_open)
}
