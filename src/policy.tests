test "each topic has one clause on each side" {
  (topic, side) = (each(Topic.all), each(Side.all))
  expect Clause.all.count(clause => clause.topic == topic and clause.side == side) == 1
}

test "a new law repeals the old one on its topic, and no other" {
  expect enact([:free_buses, :wind_farms], [:new_motorway]) == [:wind_farms, :new_motorway]
  expect enact([:free_buses], [:free_buses]) == [:free_buses]
  expect enact([:free_buses], []) == [:free_buses]
}

test "a district's mood follows the answers to its petitions" {
  buses = Petition { clause: :free_buses, strength: 2 }
  expect mood([buses], [:free_buses]) == 6
  expect mood([buses], [:park_and_ride]) == 2
  expect mood([buses], [:wind_farms]) == -2
  expect mood([buses], [:new_motorway]) == -6
  expect mood([buses, Petition { clause: :green_belt, strength: 5 }], [:free_buses]) == 1
  expect mood([], [:free_buses]) == 0
}

expect has_distinct_topics([]) and has_distinct_topics([:free_buses, :wind_farms])
expect not has_distinct_topics([:free_buses, :wind_farms, :new_motorway])
