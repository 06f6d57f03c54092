// The fish passages that the keeper has built, and the grants that are left to spend.
import ./valley { Barrier }

const first_grants = 2

// `spent` is the grants that went on anything but passages.
pub type Passages {
  pub readonly built: List<Barrier> = [],
  pub readonly open: List<Barrier> = [],
  pub readonly earned: Int = first_grants,
  pub readonly spent: Size = 0,
}
  claim @built.all_distinct(barrier => barrier)
  claim every barrier in @open { @built.has(barrier) }
  claim @built.sum(barrier => barrier.cost) + @spent <= @earned

pub fn Passages.new() -> Passages { Passages {} }

pub fn Passages.grants(self) -> Int {
  claim result >= 0
  claim result + @built.sum(barrier => barrier.cost) + @spent == @earned

  @earned - @built.sum(barrier => barrier.cost) - @spent
}

pub fn Passages.earn(edit self, grants: Size) { @earned += grants }

pub fn Passages.spend_grant(edit self) {
  proved require @grants() >= 1

  @spent += 1
}

pub fn Passages.can_open(self, barrier: Barrier) -> Bool {
  @built.has(barrier) or barrier.cost <= @grants()
}

// A passage is paid for once, when it's first opened.
pub fn Passages.let_through(edit self, barrier: Barrier) {
  claim @open.has(barrier) == old @can_open(barrier)
  claim if (old @built).has(barrier) { @grants() == old @grants() }
  claim if not (old @built).has(barrier) {
    @open.has(barrier) == (old @grants() >= barrier.cost)
      and @grants() == old @grants() - if @open.has(barrier) { barrier.cost } else { 0 }
  }

  claim every other: Barrier {
    other == barrier or @open.has(other) == (old @open).has(other)
  }

  if not @can_open(barrier) { return }
  if not @built.has(barrier) { @built.push(barrier) }
  if not @open.has(barrier) { @open.push(barrier) }
}

pub fn Passages.shut(edit self, barrier: Barrier) {
  claim not @open.has(barrier)
  claim every other: Barrier {
    other == barrier or @open.has(other) == (old @open).has(other)
  }

  claim @built == old @built and @grants() == old @grants()

  @open.retain(other => other != barrier)
}

test "a passage needs its grants, and is only paid for once" {
  var passages = Passages()
  passages.let_through(:weir)
  expect passages.open.is_empty() and passages.grants() == 2
  passages.earn(1)
  passages.let_through(:weir)
  expect passages.open == [:weir] and passages.grants() == 0
  passages.shut(:weir)
  expect passages.open.is_empty()
  passages.let_through(:weir)
  passages.let_through(:weir)
  expect passages.open == [:weir] and passages.grants() == 0
}
