import ./chronicle
import ./lure { Lure }
import ./valley

const won_game: [u8] = embed "won_game.json"

// The answers are recorded from the game as it first landed. If this fails, players' saved games
// will turn out differently too, so only record new ones if that's meant.
test "a game that was saved before still turns out the same" {
  diary = json.decode<Diary>(won_game)
  river = replay(diary.seed, diary.past)
  settled = river.beds.keys()[3..]
    .map(reach => "{reach.name} {chronicle.founding_year(river, reach) else 0}")

  expect settled.join(", ")
    == "willow 3, mill 4, forks 6, glide 9, alder 10, tarn 11, cress 12, source 12, fern 14"
  expect river.book.bites.size == 98 and river.passages.grants() == 8
  expect river.looks.size == 197 and river.looks.sum(look => look.encounter.day) == 26_820
  expect valley.headwaters.filter_map(reach => river.beds.get(reach)?.mother.lure) == [
    Lure { shape: 24, twitch: 61, markings: :plain },
    Lure { shape: 78, twitch: 27, markings: :barred },
    Lure { shape: 61, twitch: 85, markings: :spotted },
  ]
}

test "after the last year, no more are added, so taking one back reopens year 30" {
  var diary = Diary { seed: 1 }
  for _ in 0..31 { diary.close_year() }
  expect replay(diary.seed, diary.past).is_over()
  diary.reopen_year()
  expect replay(diary.seed, diary.past).year == 30
}
