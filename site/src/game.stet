// The saved game, and the part of the river that the keeper is looking at.
import ./rules/diary { Diary }

import storage
import ./rules/river { Order }
import ./rules/valley { Reach }

var first_seed = Random.below(1_000_000)

live saved = storage.slot("river-diary", fresh_diary(@first_seed))

// These are apart from `river`, so that giving an order doesn't replay every year.
live seed = @saved.value.seed
live past = @saved.value.past
live thawed = diary.replay(@seed, @past)

pub live river = diary.obeying(@thawed, @saved.value.pending)
pub var reach = Reach.landing

// One bed starts with a good plan, so that the first year shows a ride.
fn fresh_diary(seed: Int) -> Diary { Diary { seed, pending: [:schedule(:landing, :may)] } }

pub fn visit(chosen: Reach) { @reach = chosen }

pub fn give(order: Order) { @saved.change(it => it.add(order)) }

pub fn close_year() { @saved.change(it => it.close_year()) }
