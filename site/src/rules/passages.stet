// The fish passages that the keeper has built, and which of them are open.
import ./grants { Grants }
import ./valley { Barrier }

pub type Passages { pub readonly built: List<Barrier> = [], pub readonly open: List<Barrier> = [] }
  claim @built.all_distinct(barrier => barrier)
  claim every barrier in @open { @built.has(barrier) }

pub fn Passages.new() -> Passages { Passages {} }

pub fn Passages.can_open(self, barrier: Barrier, grants: Grants) -> Bool {
  @built.has(barrier) or barrier.cost <= grants.in_hand()
}

// A passage is paid for once, when it's first opened.
pub fn Passages.let_through(edit self, barrier: Barrier, edit grants: Grants) {
  claim @open.has(barrier) == (old self).can_open(barrier, old grants)
  claim if (old @built).has(barrier) { grants.in_hand() == old grants.in_hand() }
  claim if not (old @built).has(barrier) {
    @open.has(barrier) == (old grants.in_hand() >= barrier.cost)
      and grants.in_hand()
        == old grants.in_hand() - if @open.has(barrier) { barrier.cost } else { 0 }
  }

  claim every other: Barrier {
    other == barrier or @open.has(other) == (old @open).has(other)
  }

  if not @can_open(barrier, grants) { return }
  if not @built.has(barrier) {
    grants.spend(barrier.cost)
    @built.push(barrier)
  }

  if not @open.has(barrier) { @open.push(barrier) }
}

pub fn Passages.shut(edit self, barrier: Barrier) {
  claim not @open.has(barrier)
  claim every other: Barrier {
    other == barrier or @open.has(other) == (old @open).has(other)
  }

  claim @built == old @built

  @open.retain(other => other != barrier)
}

test "a passage needs its grants, and is only paid for once" {
  var passages = Passages(), grants = Grants()
  passages.let_through(:weir, edit grants)
  expect passages.open.is_empty() and grants.in_hand() == 2
  grants.earn(1)
  passages.let_through(:weir, edit grants)
  expect passages.open == [:weir] and grants.in_hand() == 0
  passages.shut(:weir)
  expect passages.open.is_empty()
  passages.let_through(:weir, edit grants)
  passages.let_through(:weir, edit grants)
  expect passages.open == [:weir] and grants.in_hand() == 0
}
