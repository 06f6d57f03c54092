// A mussel, and the few that live in the river before any ride.
import ./lure { Lure }
import ./valley { Reach }

// `ride` is the position in the ledger of the bite that carried it as a larva. A founder has none.
pub data Mussel { key id: Size, lure: Lure, ride: Size? = none }

pub const founder_count = 12

// None of the founders' lures tempts any host but the bass.
pub fn founders(reach: Reach) -> List<Mussel> {
  match reach {
    :mouth => [
      founder(0, 60, 42, :plain),
      founder(1, 66, 36, :barred),
      founder(2, 55, 33, :spotted),
      founder(3, 63, 52, :striped),
    ]
    :landing => [
      founder(4, 50, 52, :striped),
      founder(5, 58, 60, :spotted),
      founder(6, 43, 44, :plain),
      founder(7, 55, 65, :barred),
    ]
    :heron => [
      founder(8, 38, 52, :spotted),
      founder(9, 33, 58, :plain),
      founder(10, 45, 66, :striped),
      founder(11, 35, 42, :barred),
    ]
    else => []
  }
}

fn founder(id: Size, shape: lure.Trait, twitch: lure.Trait, markings: lure.Markings) -> Mussel {
  Mussel { id, lure: Lure { shape, twitch, markings } }
}

const names = """
  Ada Agate Amber Ash Beryl Briar Button Chalk Cinder Cobble Coral Ebony Ember Fawn Flint Garnet
  Hazel Heather Iris Ivory Jade Jasper Jet Juniper Lark Linnet Marl Maple Moss Nacre Ochre Olive
  Onyx Opal Pearl Pebble Pip Quartz Quill Rowan Ruby Rush Sable Sage Sedge Shale Sorrel Tansy Teal
  Thimble Topaz Umber Violet Wren Yarrow Zinnia Acorn Clay Inky
  """.words()
  .list()
  .map(word => Text(word))

// The names are dealt out of order, and come round again with a number, as in "Pearl II".
pub fn Mussel.name(self) -> Text {
  name = names[(@id * 23 + 34) % names.size]
  round = @id / names.size + 1
  if round == 1 { name } else { "{name} {roman(round)}" }
}

fn roman(number: Int) -> Text {
  tens = ["", "X", "XX", "XXX", "XL", "L", "LX", "LXX", "LXXX", "XC"]
  ones = ["", "I", "II", "III", "IV", "V", "VI", "VII", "VIII", "IX"]
  "{"C".repeat(number / 100)}{tens[number / 10 % 10]}{ones[number % 10]}"
}

expect [2, 9, 14, 48].map(roman) == ["II", "IX", "XIV", "XLVIII"]

test "no two mussels share a name" {
  var seen = Set<Text>()
  for id in 0..4000 {
    seen.add(Mussel { id, lure: Lure { shape: 0, twitch: 0 } }.name())
  }

  expect seen.size == 4000
}
