// The keeper's orders, and what each does to the river.
part of river

// Something that the keeper decides before a year begins.
pub type Order =
  | choose(reach: Reach, role: Role, id: Size)
  | schedule(reach: Reach, month: Month?)
  | open(barrier: Barrier)
  | shut(barrier: Barrier)
  | pump(barrier: Barrier)
  | shelter(reach: Reach)
  | keep(reach: Reach, id: Size)
  | let_go(reach: Reach, id: Size)

pub Order is Json

// An order that can't be carried out, or can't be paid for, changes nothing.
pub fn River.obey(edit self, order: Order) {
  // No order changes the weather, the past, or which mussels live where.
  claim @almanac == old @almanac and @climate == old @climate
  claim @year == old @year
    and @ledger == old @ledger
    and @looks == old @looks
    and @sweeps == old @sweeps
  claim every reach: Reach { @beds.get(reach)?.mussels == (old @beds).get(reach)?.mussels }

  // An order is carried out at the bed or the barrier that it names.
  claim match order {
    :choose(reach, role, id) => if @beds.get(reach) is some(bed)
        and bed.mussels.any(one => one.id == id) {
      (if role == :mother { bed.mother } else { bed.father }).id == id
    }
    :schedule(reach, month) => if @beds.get(reach) is some(bed) { bed.month == month }
    :open(barrier) => @passages.open.has(barrier) == old @can_open(barrier)
    :shut(barrier) => not @passages.open.has(barrier)
    :pump(barrier) => @is_pumped(barrier)
      == (old @is_pumped(barrier)
        or (@weather() == :drought and @passages.open.has(barrier) and old @grants.in_hand() >= 1))
    :shelter(reach) => @boulders.has(reach)
      == ((old @boulders).has(reach) or (@climate == :wild and old @grants.in_hand() >= 1))
    :keep(reach, id) => if @beds.get(reach) is some(bed) {
      every one in bed.mussels { one.id != id or bed.kept.has(one) }
    }
    :let_go(reach, id) => if @beds.get(reach) is some(bed) { bed.kept.all(one => one.id != id) }
  }

  // No other order starts or stops a pump, or moves any boulders.
  claim @boulders == old @boulders
    or (order is :shelter(reach) and @boulders == old @boulders + [reach])
  claim @pumps == old @pumps
    or (order is :pump(barrier) and @pumps == old @pumps + [Pump { year: @year, barrier }])

  // Every other bed is left as it was.
  claim every reach: Reach {
    order.reach() == reach or @beds.get(reach) == (old @beds).get(reach)
  }

  claim every reach, before in old @beds {
    @beds.get(reach) is some(after) and changes_only_its_part(order, before, after)
  }

  claim every reach, before in old @beds {
    @beds.get(reach) is some(after)
      and keeps_or_lets_go_only_its_mussel(order, reach, before, after)
  }

  // Keeping is free.
  claim if order is :keep(_, _) | :let_go(_, _) {
    @grants == old @grants and @passages == old @passages
  }

  // No passage is opened, shut or paid for unless the order names it.
  claim every barrier: Barrier {
    order == :open(barrier)
      or (@passages.built.has(barrier) == (old @passages.built).has(barrier)
        and (order == :shut(barrier)
          or @passages.open.has(barrier) == (old @passages.open).has(barrier)))
  }

  match order {
    :choose(reach, role, id) => if edit @beds.get(reach) is some(bed) { bed.choose(role, id) }
    :schedule(reach, month) => if edit @beds.get(reach) is some(bed) { bed.schedule(month) }
    :open(barrier) => @passages.let_through(barrier, edit @grants)
    :shut(barrier) => @passages.shut(barrier)
    :pump(barrier) => if @can_pump(barrier) {
      @grants.spend(1)
      @pumps.push(Pump { year: @year, barrier })
    }
    :shelter(reach) => if @can_shelter(reach) {
      @grants.spend(1)
      @boulders.push(reach)
    }
    :keep(reach, id) => if edit @beds.get(reach) is some(bed) { bed.keep(id) }
    :let_go(reach, id) => if edit @beds.get(reach) is some(bed) { bed.let_go(id) }
  }
}

spec fn Order.reach(self) -> Reach? {
  match self {
    :choose(reach, _, _) | :schedule(reach, _) | :keep(reach, _) | :let_go(reach, _) => reach
    :open(_) | :shut(_) | :pump(_) | :shelter(_) => none
  }
}

// An order leaves the rest of its bed's plan alone, though a parent that's given the other role
// swaps with its mate.
spec fn changes_only_its_part(order: Order, before: Bed, after: Bed) -> Bool {
  is_swap = after.mother == before.father and after.father == before.mother
  match order {
    :choose(_, role, id) => after.month == before.month
      and if role == :mother {
        after.father == before.father or (is_swap and after.mother.id == id)
      } else {
        after.mother == before.mother or (is_swap and after.father.id == id)
      }
    :keep(_, _) | :let_go(_, _) => after.has_plan_of(before)
    else => after.mother == before.mother and after.father == before.father
  }
}

// No mussel is kept or let go unless the order names it.
spec fn keeps_or_lets_go_only_its_mussel(
  order: Order,
  reach: Reach,
  before: Bed,
  after: Bed,
) -> Bool {
  every one in before.mussels {
    after.kept.has(one) == before.kept.has(one)
      or order == :keep(reach, one.id)
      or order == :let_go(reach, one.id)
  }
}
