// Each test compares two whole servers, of which only one has a secret.
import server/scenarios { anonymous }
import server/two_worlds
import ./classroom {
  Class, accept, busy_class, call_sitting, invite, offer, remove_party, take_up, whip, with_server,
}

// A sitting is meant to reveal the day's secrets.
const publishing: [Str] = ["POST /chambers/:id/sittings"]

test "nobody else can tell what a party's whip is, or that it has a deal or an invitation"
    with scenarios {
  set_time_limit(10m)
  two_worlds.run(with_server, except: publishing, worlds => {
    Class { path, tess, ann, bo, cy, .. } = busy_class()
    _ = worlds.secretly(owner: bo, outsiders: [ann, tess, anonymous()], () => {
      _ = accept(cy, path, offer(bo, path, "Coral", 3, 4))
      _ = take_up(cy, path, invite(bo, path, "Coral"))
      whip(bo, path, 2, "no")
    })

    expect invite(ann, path, "Coral").status() == 201
    for outsider in [ann, tess, anonymous()] { _ = remove_party(outsider, path, "Blue") }
    worlds.also_get(["{path}/questions/2/forecast"])
  })
}

test "a deal's partner can't tell whether the whip will keep it" with scenarios {
  set_time_limit(10m)
  two_worlds.run(with_server, worlds => {
    Class { path, bo, cy, .. } = busy_class()
    struck = offer(bo, path, "Coral", 2, 3)
    expect accept(cy, path, struck).status() == 200
    _ = worlds.secretly(owner: bo, outsiders: [cy], () => whip(bo, path, 2, "no"))

    // The test couldn't make these up, since their inputs have to agree.
    expect accept(cy, path, struck).status() == 200
    expect accept(bo, path, offer(cy, path, "Blue", 4, 2)).status() == 200
    expect whip(cy, path, 2, "aye").status() == 200
    expect remove_party(cy, path, "Blue").status() == 403
    worlds.also_get(["{path}/questions/2/forecast"])
  })
}

test "offers and invitations that are never accepted stay secret, even after the sitting"
    with scenarios {
  set_time_limit(10m)
  two_worlds.run(with_server, worlds => {
    Class { path, tess, ann, bo, cy, .. } = busy_class()
    hidden = worlds.secretly(owner: bo, outsiders: [ann, tess], () => {
      expect invite(bo, path, "Coral").status() == 201

      // With the last, that's his limit.
      for i in 0..9 { _ = offer(bo, path, "Coral", 1 + i / 3, 1 + i % 3) }
      offer(bo, path, "Coral", 2, 4)
    })

    _ = bo.get("{path}/deals")
    expect accept(ann, path, hidden).status() == 404
    expect ann.delete("{path}/deals/{hidden.text_at("id")}").status() == 404
    expect accept(cy, path, offer(ann, path, "Coral", 1, 2)).status() == 200
    expect tess.delete("{path}/questions/4").status() == 204
    expect call_sitting(tess, path, "monday").int_at("promises.size") == 2
    for outsider in [ann, tess] { _ = remove_party(outsider, path, "Blue") }
    worlds.also_get(["{path}/sittings/monday", "{path}/votes/2", "{path}/votes/3"])
  })
}
