// Bonnie sets out on day 107 and takes 15 days a reach, so she's nearer the second from day 115.
expect place(:bonnie, 114, Waters {}) == :mouth and place(:bonnie, 115, Waters {}) == :landing

// Birdie runs ten days late both ways. She's home on day 330, and nearer to it from day 323.
expect place(:birdie, 322, Waters {}) == :landing and place(:birdie, 323, Waters {}) == :mouth

expect place(:bonnie, 200, Waters {}) == :willow
  and place(:bonnie, 200, Waters { open: [:weir] }) == :forks

expect place(:wanda, 140, Waters { open: [:sluice] }) == :willow
expect place(:wanda, 140, Waters { open: [:weir, :sluice] }) == :tarn
expect barriers_met(:trout) == [:weir, :falls]

test "a fish swims one reach at a time, and winters at home" (waters: Waters) {
  for fish in Fish.all {
    home = route(fish.kind)[0]
    expect place(fish, 0, waters) == home and place(fish, 359, waters) == home
    for day in 1..360 {
      (before, after) = (place(fish, day - 1, waters), place(fish, day, waters))
      expect before == after or before.below == after or after.below == before
    }
  }
}

test "with every passage open, each fish swims the whole of its route" {
  delay: Delay = each(-15, 0, 15)
  for fish in Fish.all {
    var visited = Set<Reach>()
    for day in 0..360 {
      visited.add(place(fish, day, Waters { open: Barrier.all, delay }))
    }

    expect visited == Set.of(route(fish.kind))
  }
}

test "a warm or a cold year moves the whole climb by 15 days, and leaves the way home alone" {
  delay: Delay = each(-15, 15)
  open: List<Barrier> = each([], [:weir], [:weir, :culvert, :sluice, :falls])
  for fish in Fish.all {
    fair = List.filled_by(360, day => progress(fish, day, Waters { open }))
    moved = List.filled_by(360, day => progress(fish, day, Waters { open, delay }))
    last_at_top = fair.find_last_where(it => it == fair.max()) else panic("no days")
    for day in 15..last_at_top - 15 { expect moved[day] == fair[day - delay] }
    expect moved[last_at_top..] == fair[last_at_top..]
  }
}
