// A saved game is just its seed, its climate and the keeper's orders. The river is rebuilt by
// playing them again, so no save, however it was edited, can hold a bed that no fish brought.
import json { Json }
import ./calendar
import ./river { Order, River }
import ./weather { Climate }

// `past` has the orders of each year that has been run, and `pending` those for the next. A save
// from before there were wild rivers has no `climate`.
pub data Diary {
  seed: Int,
  climate: Climate = :gentle,
  past: List<List<Order>> = [],
  pending: List<Order> = [],
}

pub Diary is Json

spec fn Diary.orders(self) -> [Order] { @past.flat_map(orders => orders) + @pending }

spec fn Diary.is_same_river(self, other: Diary) -> Bool {
  @seed == other.seed and @climate == other.climate
}

// It's the same river, and has every order that the earlier diary had.
pub spec fn Diary.preserves_work_of(self, earlier: Diary) -> Bool {
  @is_same_river(earlier) and earlier.orders().is_prefix_of(@orders())
}

// If the earlier diary's keeper had retired, this is that diary, or it with its last year taken
// back, or a new river.
pub spec fn Diary.preserves_retirement_of(self, earlier: Diary) -> Bool {
  is_taken_back = @is_same_river(earlier) and @past + [@pending] == earlier.past
  earlier.past.size < 30 or self == earlier or is_taken_back or @past.is_empty()
}

fn Diary.is_retired(self) -> Bool { @past.size >= calendar.last_year }

// A retired keeper gives no orders, though any that are already saved are still carried out.
pub fn Diary.add(edit self, order: Order) {
  if not @is_retired() { @pending.push(order) }
}

pub fn Diary.close_year(edit self) {
  if not @is_retired() { @past.push(replace(edit @pending, [])) }
}

// Goes back to just before the last year was run, with its orders still in place.
pub fn Diary.reopen_year(edit self) {
  claim @is_same_river(old self)

  @pending = @past.pop() else return
}

pub fn replay(seed: Int, climate: Climate, past: [List<Order>]) -> River {
  // The weather doesn't depend on the orders, or on how many years they cover.
  claim result.almanac == weather.almanac(seed, climate)

  var river = River(seed, climate: climate)
  for orders in past {
    river = obeying(river, orders)
    river.run_year()
  }

  river
}

pub fn obeying(take river: River, orders: [Order]) -> River {
  for order in orders { river.obey(order) }
  river
}

test "a year that's reopened and run again turns out the same" {
  var diary = Diary { seed: 9 }
  diary.add(:schedule(:landing, :may))
  diary.close_year()
  before = replay(diary.seed, diary.climate, diary.past)
  diary.add(:schedule(:heron, :may))
  diary.reopen_year()
  expect diary == Diary { seed: 9, pending: [:schedule(:landing, :may)] }
  diary.close_year()
  expect replay(diary.seed, diary.climate, diary.past) == before
}

test "there's nothing to reopen in the first year" {
  var diary = Diary { seed: 9, pending: [:open(:weir)] }
  diary.reopen_year()
  expect diary.pending == [:open(:weir)]
}
