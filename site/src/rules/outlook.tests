import ./diary
import ./games { first_river }
import ./keeper
import ./weather { Climate }

type FounderId = Int where 0 <= it < 12

const minnow = Lure { shape: 50, twitch: 52, markings: :striped }

test "the bass pass Old Landing in spring, on their way up" {
  river = River(1)

  // Basil and Birdie, the last two, arrive on days 119 and 123, and Bruno has left by day 118.
  expect of(river, :landing, minnow, :bass, :april) == Outlook {
    kind: :bass,
    visitors: 5,
    takers: 5,
    sure_takers: 5,
    is_tempted: true,
    drops: [:willow],
    usual_drop: :willow,
  }

  expect of(river, :landing, minnow, :bass, :may).visitors == 5
  expect of(river, :landing, minnow, :bass, :july).visitors == 0
  expect of(river, :landing, minnow, :walleye, :march).takers == 0
}

test "opening the weir lets the bass carry larvae further" {
  var river = River(1)
  river.run_year()
  expect of(river, :heron, minnow, :bass, :may).drops == [:willow]
  river.obey(:open(:weir))
  expect of(river, :heron, minnow, :bass, :may).drops == [:mill]
}

test "a lone bed's bites are all ones in its outlook" (seed: Int, month: Month, mother: FounderId) {
  reach = Reach.all[mother / 4]
  var river = River(seed)
  river.obey(:choose(reach, :mother, mother))
  river.obey(:schedule(reach, month))
  for year in 1..=4 {
    expected = takers(river, reach)
    expect expected.all(it => it.sure_takers == it.takers)
    river.run_year()
    bites = river.ledger.bites.filter(bite => bite.year == year)
    expect bites.size == min(expected.sum(it => it.takers), season.broods_a_year)
    for bite in bites {
      foreseen =
        expected.first_where(it => it.kind == bite.fish.kind) else panic("not in the outlook")
      if bite.drop() is some(drop) { expect foreseen.drops.has(drop.reach) }
    }
  }
}

test "with every lure out, each bed gets the bites that were sure, and only ones in its outlook" (
  seed: Int,
) {
  set_time_limit(120s)
  game = keeper.busy_game(seed, 8, climate: each(Climate.gentle, Climate.wild))
  var river = first_river(game)
  for orders in game.past {
    before = diary.obeying(river, orders)
    river = before
    river.run_year()
    for reach in before.beds.keys() {
      expected = takers(before, reach)
      bites = river.ledger.bites[before.ledger.bites.size..].filter(bite => bite.reach() == reach)
      for kind in Kind.all {
        taken = bites.filter(bite => bite.fish.kind == kind)
        foreseen = expected.filter(it => it.kind == kind)
        expect taken.size <= foreseen.sum(it => it.takers)
        expect taken.size >= foreseen.sum(it => it.sure_takers) or bites.size == 3
        drops = foreseen.flat_map(it => it.drops)
        expect taken.filter_map(bite => bite.drop()).all(drop => drops.has(drop.reach))
      }
    }
  }
}
