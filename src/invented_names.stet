// Invented names for districts and for their members.
import random { Rng }

const place_starts = "Ash Bram Cold Dun Elder Fen Gorse Hart Ivy Kings Lark Mill Nether Oak Pen Quarry Rook Salt Thistle Upper Wether Yarrow"
const place_ends = "bank beck bridge bury combe cross dale field ford gate haven holme hurst ley market mere moor mouth stead wick worth"
const first_names = "Ada Bashir Cleo Dmitri Edith Farah Gus Hana Ivo Juno Kofi Leila Mungo Nia Otto Priya Quentin Rosa Sven Tomoko Ulric Vera"
const last_names = "Abara Bellweather Crake Dunmore Eze Fairlie Gault Hoshino Iqbal Jellicoe Kowal Lindqvist Marchetti Nandy Okoro Pym Quill Rahman Sandoval Thackeray Voss"

// Each of these has 462 different names, in a random order.
pub fn districts(edit rng: Rng) -> List<Text> {
  shuffled_pairs(edit rng, place_starts, "", place_ends)
}

pub fn people(edit rng: Rng) -> List<Text> {
  shuffled_pairs(edit rng, first_names, " ", last_names)
}

fn shuffled_pairs(edit rng: Rng, starts: Str, between: Str, ends: Str) -> List<Text> {
  var pairs = List<Text>()
  for start in starts.words() {
    for end in ends.words() { pairs.push("{start}{between}{end}") }
  }

  rng.shuffle(edit pairs)
  pairs
}

test "no two districts or members share a name" {
  var rng = random.new(1)
  expect Set.of(districts(edit rng)).size == 462 and Set.of(people(edit rng)).size == 462
}
