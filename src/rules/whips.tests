test "only a party's leader gives or lifts its whip" {
  user = each(everyone)
  expect is_allowed(user, state => state.whips.put(("c", 0, 1), Private("c", Whip.no)))
    == (user == "ann")
  expect is_allowed(user, state => state.whips.remove(("c", 0, 2))) == (user == "ann")
}
