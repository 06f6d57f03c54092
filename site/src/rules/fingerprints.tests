// A save holds only a seed and orders, so any change to a rule rewrites the past of saved games.
// These fingerprints were recorded from the rules that those games were played by. If one differs,
// mend the code, and don't record it again.
import codec
import random { Rng }
import sha256 { Sha256 }
import ./bed { Role }
import ./calendar { Month }
import ./diary { Diary }
import ./fish { Kind }
import ./lure { Lure }
import ./mussel { Mussel }
import ./river { Order, River }
import ./saves
import ./travels { Waters }
import ./valley { Barrier, Reach }
import ./wariness { Memory }
import ./weather

fn fingerprint(lines: [Text]) -> Text { codec.hex(sha256.sha256(lines.join("\n"))[..6]) }

// Where each fish is on every day, with every set of open passages.
fn travels_of(kind: Kind) -> Text { delayed_travels_of(kind, 0) }

fn delayed_travels_of(kind: Kind, delay: travels.Delay) -> Text {
  var lines = List<Text>()
  for choice in 0..16 {
    open = Barrier.all.filter(barrier => (choice >> Int(barrier)) % 2 == 1)
    for one in kind.fish() {
      places = List.filled_by(360, day => travels.place(one, day, Waters { open, delay }).name)
      lines.push("{one.title} {places.join(" ")}")
    }
  }

  fingerprint(lines)
}

test travels_of {
  :bass    => "b7d7e379c701"
  :darter  => "549ea783212f"
  :walleye => "179d55b68f4d"
  :trout   => "fea7ac3ae26c"
  :carp    => "e242377c9147"
  :sunfish => "b295dad2de35"
}

test "the fish travel as they did in warm and cold years" {
  expect fingerprint(Kind.all.map(kind => delayed_travels_of(kind, -15))) == "c5139b84c650"
  expect fingerprint(Kind.all.map(kind => delayed_travels_of(kind, 15))) == "db3c99ad5ae7"
}

test "each seed has the weather that it had" {
  years = List.filled_by(200, seed => weather.almanac(seed, :wild)).flat_map(it => it)
  expect fingerprint(years.map(it => it.title())) == "570e61b08e35"
}

fn every_plain_lure() -> List<Lure> {
  List.filled_by(101 * 101, at => Lure { shape: at / 101, twitch: at % 101 })
}

fn taste_of(kind: Kind) -> Text {
  fingerprint(every_plain_lure().map(lure => "{kind.appeal(lure)}"))
}

test taste_of {
  :bass    => "baf50958e2a1"
  :darter  => "05a05a7a09e0"
  :walleye => "7c71c0630063"
  :trout   => "60a34e731e8e"
  :carp    => "5da69f6a59fd"
  :sunfish => "118e24c5fffb"
}

// How much a memory of that age puts a fish off every lure, with the same markings and with others.
fn sting_after(years: Int) -> Text {
  plain = Memory { year: 1, lure: Lure { shape: 0, twitch: 0 } }
  barred = Memory { ..plain, lure: Lure { ..plain.lure, markings: :barred } }
  fingerprint(
    every_plain_lure().map(lure => "{plain.sting(lure, 1 + years)} {barred.sting(lure, 1 + years)}")
  )
}

test sting_after {
  0 => "592a4176efa2"
  1 => "183c87bf2a22"
  2 => "40ea9c7445eb"
  3 => "0ef12e1440e2"
}

fn mussel_line(one: Mussel) -> Text {
  Lure { shape, twitch, markings } = one.lure
  "{one.id} {one.name()} {shape} {twitch} {markings.name} {one.ride else -1}"
}

// All that a keeper can see of a river: last year's looks and rides, the beds and the grants.
fn survey(state: River) -> List<Text> {
  var lines: List<Text> = ["year {state.year}, {state.grants.in_hand()} grants"]
  lines += state.passages.open.map(barrier => Text(barrier.name))
  for look in state.looks.filter(look => look.encounter.year == state.year - 1) {
    met = look.encounter
    lines.push("{met.day} {met.fish.name} {met.reach().name} {met.mother.id} {met.father.id}")
    lines.push(look.verdict.name)
    if met.drop() is some(drop) { lines.push("{drop.day} {drop.reach.name}") }
  }

  for reach, bed in state.beds {
    lines.push("{reach.name} {bed.mother.id} {bed.father.id} {bed.month?.name else "resting"}")
    lines += bed.mussels.map(mussel_line)
    lines += bed.mussels.filter(one => bed.kept.has(one)).map(one => "{one.id} kept")
  }

  lines
}

// This keeper is apart from those in keeper.tests, so that they can change. Some of its orders
// can't be carried out, as in a real save.
fn drawn_orders(state: River, edit rng: Rng) -> List<Order> {
  var orders = List<Order>()
  for barrier in Barrier.all {
    orders.push(if rng.below(6) == 0 { :shut(barrier) } else { :open(barrier) })
  }

  if state.climate == :wild {
    for barrier in Barrier.all {
      if rng.below(2) == 0 { orders.push(:pump(barrier)) }
    }

    if rng.below(4) == 0 { orders.push(:shelter(Reach.all[rng.below(Reach.all.size)])) }
  }

  for reach in Reach.all {
    orders.push(:schedule(reach, Month.all.get(rng.below(8))))
    mussels = state.beds.get(reach)?.mussels else []
    for role in Role.all {
      orders.push(:choose(reach, role, mussels.get(rng.below(mussels.size + 1))?.id else 0))
    }
  }

  orders
}

// Most mussels are kept, so that some beds have no room for young.
fn drawn_keeping(state: River, edit rng: Rng) -> List<Order> {
  var orders = List<Order>()
  for reach, bed in state.beds {
    for one in bed.mussels {
      orders.push(if rng.below(6) == 0 { :let_go(reach, one.id) } else { :keep(reach, one.id) })
    }
  }

  orders
}

// Every year of a saved game, and then of drawn orders until retirement.
fn history(saved: Diary, seed: Int, keeps: Bool = false) -> Text {
  var state = River(saved.seed, climate: saved.climate)
  var rng = random.new(seed)
  var lines = List<Text>()
  years = saved.past + [saved.pending]
  while not state.is_over() {
    orders = years.get(state.year - 1) else drawn_orders(state, edit rng)
    state = diary.obeying(state, orders)
    if keeps { state = diary.obeying(state, drawn_keeping(state, edit rng)) }
    state.run_year()
    lines += survey(state)
  }

  fingerprint(lines)
}

test "the games that were saved turn out as they did" {
  expect history(saves.won_game(), 0) == "0303661779af"
  expect history(saves.late_trout(), 0) == "caf31ca18693"
  expect history(saves.just_in_time(), 0) == "53061f3246f5"
  expect history(saves.too_late(), 0) == "5f0905f8aadd"
  expect history(saves.won_in_year_11(), 0) == "f1c6a4aba888"
}

// Half start from a saved game, since a drawn keeper seldom breeds for the rarer hosts.
test "sixty drawn games turn out as they did" {
  set_time_limit(120s)
  starts = [saves.won_game(), saves.late_trout()]
  histories = List.filled_by(60, seed => history(starts.get(seed % 4) else Diary { seed }, seed))
  expect fingerprint(histories) == "e002f86d65ad"
}

test "thirty drawn games on wild rivers turn out as they did" {
  set_time_limit(120s)
  starts = [saves.won_game(), saves.won_in_year_11()]
  histories = List.filled_by(30, seed => {
    history(Diary { ..(starts.get(seed % 4) else Diary { seed }), climate: :wild }, seed)
  })

  expect fingerprint(histories) == "375edbfffa7a"
}

test "twenty drawn games with kept mussels turn out as they did" {
  set_time_limit(120s)
  histories = List.filled_by(20, seed => {
    history(Diary { seed, climate: if seed % 2 == 0 { :gentle } else { :wild } }, seed, keeps: true)
  })

  expect fingerprint(histories) == "a7756032b924"
}
