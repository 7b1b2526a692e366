// Keeping outsiders out of a chamber.
import server/scenarios
import ./classroom {
  Class, call_sitting, found_party, fresh_air, gather, open_class, opening, remove_party, sign_up,
  strike_buses, swap_buses, with_server,
}

// The access test in main.tests can't reach every day, or every kind of amendment.
test "all week, outsiders are refused the very requests that work for the class" with scenarios {
  with_server(() => {
    Class { path, code, tess, ann, bo, .. } = gather()
    dee = sign_up("dee")
    other = open_class("other")
    expect found_party(dee, code, "Dusk").status() == 201
    expect remove_party(tess, path, "Dusk").status() == 200
    expect tess.post("{path}/opening", opening).status() == 200

    outsiders = [dee, other.tess, other.ann]
    for today in ["monday", "tuesday", "wednesday", "thursday", "friday"] {
      bill = ann.post("{path}/bills", fresh_air).int_at("number")
      for change in [strike_buses, swap_buses, `{"bill":2,"change":{"add":"green_belt"}}`] {
        body = change.replace(":2", ":{bill}")
        for outsider in outsiders {
          expect outsider.post("{path}/amendments", body).status() == 404
        }

        expect bo.post("{path}/amendments", body).status() == 201
      }

      for outsider in outsiders { expect call_sitting(outsider, path, today).status() == 404 }
      expect call_sitting(tess, path, today).status() == 201
      for outsider in outsiders {
        expect outsider.get("{path}/sittings/{today}").status() == 404
      }

      expect ann.get("{path}/sittings/{today}").int_at("bills.0.amendments.size") == 3
    }
  })
}
