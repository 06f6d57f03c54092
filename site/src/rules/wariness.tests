// A bass finds this 75 tempting.
const minnow = Lure { shape: 62, twitch: 48 }
const fooled = Memory { year: 5, lure: minnow }

test "a memory fades over three years" {
  expect [5, 6, 7, 8].map(year => fooled.sting(minnow, year)) == [100, 60, 30, 0]
}

test "a memory stings less as the lure looks less like it" {
  expect fooled.sting(Lure { ..minnow, shape: 47 }, 5) == 75
  expect fooled.sting(Lure { ..minnow, twitch: 78 }, 5) == 0
  expect fooled.sting(Lure { ..minnow, markings: :spotted }, 5) == 25
}

test "a fish bites when the appeal beats all that it remembers" {
  expect decide(:bass, [], minnow, 5) == :bites
  expect decide(:bass, [fooled], minnow, 5) == :too_wary
  expect decide(:bass, [fooled], Lure { ..minnow, markings: :barred }, 5) == :bites
  expect decide(:bass, [fooled], minnow, 6) == :bites
  expect decide(:bass, [Memory { ..fooled, year: 4 }, fooled], minnow, 6) == :too_wary
  expect decide(:trout, [], minnow, 5) == :not_tempted
}

test "a tie goes to caution" {
  expect decide(:bass, [Memory { year: 5, lure: Lure { ..minnow, shape: 47 } }], minnow, 5)
    == :too_wary
}
