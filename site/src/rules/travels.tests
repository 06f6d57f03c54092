// Bonnie sets out on day 107 and takes 15 days a reach, so she's nearer the second from day 115.
expect place(:bonnie, 114, []) == :mouth and place(:bonnie, 115, []) == :landing

// Birdie runs ten days late both ways. She's home on day 330, and nearer to it from day 323.
expect place(:birdie, 322, []) == :landing and place(:birdie, 323, []) == :mouth

expect place(:bonnie, 200, []) == :willow and place(:bonnie, 200, [:weir]) == :forks
expect place(:wanda, 140, [:sluice]) == :willow
expect place(:wanda, 140, [:weir, :sluice]) == :tarn
expect barriers_met(:trout) == [:weir, :falls]

test "a fish swims one reach at a time, and winters at home" (open: List<Barrier>) {
  for fish in Fish.all {
    home = route(fish.kind)[0]
    expect place(fish, 0, open) == home and place(fish, 359, open) == home
    for day in 1..360 {
      (before, after) = (place(fish, day - 1, open), place(fish, day, open))
      expect before == after or before.below == after or after.below == before
    }
  }
}

test "with every passage open, each fish swims the whole of its route" {
  for fish in Fish.all {
    var visited = Set<Reach>()
    for day in 0..360 { visited.add(place(fish, day, Barrier.all)) }
    expect visited == Set.of(route(fish.kind))
  }
}
