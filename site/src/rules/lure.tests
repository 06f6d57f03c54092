import random

expect Lure { shape: 10, twitch: 20 }.gap(Lure { shape: 13, twitch: 16 }) == 25
expect Lure { shape: 20, twitch: 80, markings: :barred }.description() == "barred frantic elver"
expect inherited_range(40, 61) == (38, 62)
expect inherited_range(0, 4) == (0, 14) and inherited_range(100, 100) == (88, 100)

test "the young fill the whole range, and mostly have a parent's markings" {
  mother = Lure { shape: 40, twitch: 70, markings: :striped }
  father = Lure { shape: 60, twitch: 90, markings: :spotted }
  var rng = random.new(1), young = List<Lure>()
  for _ in 0..1000 { young.push(breed(mother, father, edit rng)) }

  (shapes, twitches) = (young.map(lure => lure.shape), young.map(lure => lure.twitch))
  expect shapes.min() == 38 and shapes.max() == 62
  expect twitches.min() == 68 and twitches.max() == 92
  expect 400 < young.count(lure => lure.markings == :striped) < 500
  expect 400 < young.count(lure => lure.markings == :spotted) < 500
  expect 20 < young.count(lure => lure.markings == :barred) < 80
}
