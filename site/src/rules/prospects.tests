import ./diary
import ./games { a_year_on, first_river, newcomers }
import ./keeper
import ./milestones

test "larvae are growing for one winter, and then are a new bed for one year" {
  orders: List<List<river.Order>> = [[:schedule(:landing, :may)], [:schedule(:landing, none)], []]
  years = [1, 2, 3].map(count => diary.replay(1, :gentle, orders[..count]))
  expect years.map(it => growing(it, :willow).size) == [3, 0, 0]
  expect years.map(it => milestones.new_beds(it).size) == [0, 1, 0]
  expect milestones.founding_year(years[2], :willow) == 3
    and milestones.founding_year(years[2], :landing) is none
}

test "a bed that's still to appear has room for twelve of its first young, and ten of the next" {
  orders: List<river.Order> = [:schedule(:landing, :may), :schedule(:heron, :may)]
  arrivals = growing(diary.replay(1, :gentle, [orders, []]), :willow)
  expect arrivals.size == 6
    and young_to_come(diary.replay(1, :gentle, [orders]), :willow, arrivals) == 22
}

test "on a wild river, the young that are promised come, and those at risk are what boulders would save" {
  set_time_limit(120s)
  game = keeper.busy_game(each(1..=8), 30, climate: :wild, keeps: each(false, true))
  var now = first_river(game)
  for orders in game.past {
    now = diary.obeying(now, orders)
    next = a_year_on(now)
    later = a_year_on(next)
    arrivals = next.ledger.bites[now.ledger.bites.size..]
    for reach in Reach.all {
      first = newcomers(now, next, reach)
      expect young_next_year(now, reach) == first
      expect young_to_come(now, reach, arrivals) == first + newcomers(next, later, reach)
      if not now.can_shelter(reach) { continue }
      saved = growing(diary.obeying(now, [:shelter(reach)]), reach).size - growing(now, reach).size
      expect young_at_risk(now, reach) == 3 * saved
    }

    now = next
  }
}
