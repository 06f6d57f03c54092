// A bed is the mussels of one reach, with the keeper's choice of parents and month, and of which
// mussels to keep.
import ./calendar { Month }
import ./mussel { Mussel }

pub const capacity = 12

// Any mussel can be either parent, and it's the mother's lure that the fish see.
pub type Role = mother | father

// `first_ride` is the bite that started the bed, and is none for the keeper's first three beds.
// `mussels` has the oldest first. A bed with no `month` is resting.
pub type Bed {
  pub readonly first_ride: Size?,
  pub readonly mussels: List<Mussel>,
  pub readonly mother: Mussel,
  pub readonly father: Mussel,
  pub readonly month: Month? = none,
  pub readonly kept: List<Mussel> = [],
}
  claim @mussels.has(@mother) and @mussels.has(@father)
  claim @mother != @father
  claim every one in @kept { @mussels.has(one) }
  claim @mussels.size <= 12 and @mussels.all_distinct(one => one.id)

pub fn Bed.new(take mussels: List<Mussel>) -> Bed {
  proved require 2 <= mussels.size <= capacity and mussels.all_distinct(one => one.id)

  Bed { first_ride: mussels[0].ride, mother: mussels[0], father: mussels[1], mussels }
}

// The parents and the month are the same in both.
pub spec fn Bed.has_plan_of(self, other: Bed) -> Bool {
  @mother == other.mother and @father == other.father and @month == other.month
}

pub fn Bed.role_of(self, one: Mussel) -> Role? {
  if one == @mother { :mother } else if one == @father { :father } else { none }
}

// Choosing one parent for the other's role swaps them. A mussel from elsewhere is ignored.
pub fn Bed.choose(edit self, role: Role, id: Size) {
  chosen = @mussels.first_where(one => one.id == id) else return
  match role {
    :mother => {
      if chosen == @father { @father = @mother }
      @mother = chosen
    }
    :father => {
      if chosen == @mother { @mother = @father }
      @father = chosen
    }
  }
}

pub fn Bed.schedule(edit self, month: Month?) { @month = month }

// A mussel from elsewhere is ignored.
pub fn Bed.keep(edit self, id: Size) {
  chosen = @mussels.first_where(one => one.id == id) else return
  if not @kept.has(chosen) { @kept.push(chosen) }
}

pub fn Bed.let_go(edit self, id: Size) { @kept.retain(one => one.id != id) }

// Whether a mussel never has to make way for young.
fn Bed.holds(self, one: Mussel) -> Bool { one == @mother or one == @father or @kept.has(one) }

// How many of one year's young the bed can take. All but the parents and the kept make way for
// them.
pub fn Bed.room_for_young(self) -> Int { capacity - @mussels.count(one => @holds(one)) }

// In a full bed, the oldest mussel that's neither a parent nor kept makes way. If there's none, the
// newcomer finds no room.
pub fn Bed.welcome(edit self, newcomer: Mussel) {
  proved require @mussels.all(one => one.id != newcomer.id)
  claim @mussels.has(newcomer)
    == (old @mussels.size < 12 or (old @mussels).any(one => not @holds(one)))
  claim @mussels.size == min(old @mussels.size + 1, 12)
  claim every one in @mussels { one == newcomer or (old @mussels).has(one) }
  claim @has_plan_of(old self) and @first_ride == old @first_ride and @kept == old @kept

  // Just one makes way, and the rest stay in their order of age.
  spec before = old @mussels
  claim if before.size < 12 {
    @mussels == before + [newcomer]
  } else if before.find_where(it => it != @mother and it != @father and not @kept.has(it))
      is some(at) {
    @mussels == before[..at] + before[at + 1..] + [newcomer]
  } else {
    @mussels == before
  }

  if @mussels.size >= capacity {
    oldest = @mussels.find_where(one => not @holds(one)) else return
    _ = @mussels.remove(oldest)
  }

  @mussels.push(newcomer)
}

pub fn Bed.welcome_all(edit self, young: [Mussel]) {
  proved require young.all_distinct(one => one.id)
  proved require every newcomer in young { @mussels.all(one => one.id != newcomer.id) }
  claim @mussels.size == min(old @mussels.size + young.size, 12)
  claim every one in @mussels { young.has(one) or (old @mussels).has(one) }
  claim @has_plan_of(old self) and @first_ride == old @first_ride and @kept == old @kept

  for newcomer in young { @welcome(newcomer) }
}

// The mussels that aren't parents.
pub fn Bed.others(self) -> List<Mussel> {
  claim not result.has(@mother) and not result.has(@father)
  claim every one in result { @mussels.has(one) }
  claim every one in @mussels { result.has(one) or one == @mother or one == @father }

  @mussels.filter(one => one != @mother and one != @father)
}

// It's the earlier bed, with just its two parents, who are kept if they were.
pub spec fn Bed.is_remnant_of(self, earlier: Bed) -> Bool {
  @has_plan_of(earlier)
    and @first_ride == earlier.first_ride
    and @mussels.size == 2
    and every one in @mussels { one == @mother or one == @father }
    and @kept.has(@mother) == earlier.kept.has(@mother)
    and @kept.has(@father) == earlier.kept.has(@father)
}

pub fn Bed.lose_all_but_parents(edit self) {
  claim @is_remnant_of(old self)

  // The older parent stays first.
  (mother, father) = (copy @mother, copy @father)
  @mussels = if mother.id < father.id { [mother, father] } else { [father, mother] }
  @kept.retain(one => one == mother or one == father)
}
