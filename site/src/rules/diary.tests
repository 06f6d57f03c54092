import ./games { river_of }
import ./lure { Lure }
import ./milestones
import ./saves
import ./valley

// The answers are recorded from the game as it first landed. If this fails, players' saved games
// will turn out differently too, so mend the code.
test "a game that was saved before still turns out the same" {
  river = river_of(saves.won_game())
  settled = river.beds.keys()[3..]
    .map(reach => "{reach.name} {milestones.founding_year(river, reach) else 0}")

  expect settled.join(", ")
    == "willow 3, mill 4, forks 6, glide 9, alder 10, tarn 11, cress 12, source 12, fern 14"
  expect river.ledger.bites.size == 98 and river.grants.in_hand() == 8
  expect river.looks.size == 197 and river.looks.sum(look => look.encounter.day) == 26_820
  expect valley.headwaters.filter_map(reach => river.beds.get(reach)?.mother.lure) == [
    Lure { shape: 24, twitch: 61, markings: :plain },
    Lure { shape: 78, twitch: 27, markings: :barred },
    Lure { shape: 61, twitch: 85, markings: :spotted },
  ]
}

test "a late trout in a saved game still leaves her larvae at The Forks" {
  river = river_of(saves.late_trout())
  rides = river.ledger.bites.filter(bite => bite.year == 6 and bite.fish == :tilda)
  expect river.year == 7 and rides.size == 1
  expect rides[0].reach() == :forks and calendar.date_text(rides[0].day) == "26 September"
  drop = rides[0].drop() else panic("no drop")
  expect drop.reach == :forks and calendar.date_text(drop.day) == "11 November"
}

test "after the last year, no more are added, so taking one back reopens year 30" {
  var diary = Diary { seed: 1 }
  for _ in 0..31 { diary.close_year() }
  expect river_of(diary).is_over()
  diary.reopen_year()
  expect river_of(diary).year == 30
}

test "a save from before there were wild rivers is gentle, and a wild one stays wild" {
  expect saves.won_in_year_11().climate == :gentle
  wild = Diary { seed: 1, climate: :wild }
  expect json.encode(wild) == `{"seed":1,"climate":"wild","past":[],"pending":[]}`
  expect json.decode<Diary>(json.encode(wild)) == wild
}
