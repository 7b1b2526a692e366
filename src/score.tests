import ./house { Member, Party }
import ./policy { Clause, Petition }

fn petitioning(party: PartyId, clause: Clause, strength: policy.Strength) -> Member {
  petitions: List<Petition> = [Petition { clause, strength }]
  Member { name: "", district: "", party, starting_loyalty: 5, petitions }
}

test "a score is the districts' average mood, plus office, less broken promises" {
  country = House {
    seed: 0,
    parties: [
      Party { platform: [], nights_in_office: [:thursday, :friday], broken_promises: 2 },
      Party { platform: [] },
    ],
    members: [
      petitioning(0, :free_buses, 4),
      petitioning(0, :green_belt, 1),
      petitioning(1, :new_motorway, 2),
    ],
    government: 0,
    laws: [:free_buses],
  }

  expect of(country, 0) == Score { districts: 55, office: 75, promises: -60, total: 70 }
  expect of(country, 1) == Score { districts: -60, office: 0, promises: 0, total: -60 }
}

test "parties that are level share a place" {
  totals: List<Int> = [5, 9, 9, -1]
  all = totals.map(total => Score { districts: total, office: 0, promises: 0, total })
  expect all.map(score => place(score, all)) == [3, 1, 1, 4]
}
