// The ledger records every bite there has ever been. The fishes' memories are read from it, and
// so is the history of every mussel that wasn't a founder.
import ./calendar { Day, LureDay, Year }
import ./fish { Fish, Kind }
import ./lure { Lure }
import ./mussel { Mussel }
import ./travels { Waters }
import ./valley { Reach }
import ./wariness { Memory, Verdict }

// Larvae that drop off in one year are grown this many years later.
pub const years_to_grow = 2

// The last year whose rides are grown by the time that the keeper retires.
pub const last_year_to_ride = calendar.last_year + 1 - years_to_grow

// A fish coming up to a mother's lure. `waters` are that year's.
pub data Encounter {
  year: Year,
  day: LureDay,
  fish: Fish,
  waters: Waters,
  mother: Mussel,
  father: Mussel,
}

pub data Drop { day: Day, reach: Reach }

pub fn Encounter.reach(self) -> Reach { travels.place(@fish, @day, @waters) }

// This is read off README.md, so that it doesn't share a mistake with the table of kinds.
spec fn stated_days(kind: Kind) -> Int? {
  match kind {
    :bass => 30
    :darter => 25
    :walleye => 27
    :trout => 45
    :carp | :sunfish => none
  }
}

// Where and when the larvae leave a fish that bit. It's none if they die on it.
pub fn Encounter.drop(self) -> Drop? {
  claim (result is none) == (@fish.kind is :carp | :sunfish)
  claim if result is some(drop) {
    @fish.kind.ride_days == drop.day - @day
      and drop.reach == travels.place(@fish, drop.day, @waters)
  }

  claim if result is some(drop) { drop.day - @day == stated_days(@fish.kind) }

  day = @day + try @fish.kind.ride_days
  Drop { day, reach: travels.place(@fish, day, @waters) }
}

// Whether this bite's larvae are grown mussels, living in `reach`, by `year`.
pub fn Encounter.has_settled(self, reach: Reach, year: Int) -> Bool {
  claim result == (@drop()?.reach == reach and year - @year >= 2)

  @drop()?.reach == reach and @year + years_to_grow <= year
}

// A fish remembers the lures that it bit, and knows nothing of any other fish's.
pub fn memories(bites: [Encounter], fish: Fish) -> List<Memory> {
  claim result.size == bites.count(bite => bite.fish == fish)
  claim every bite in bites {
    bite.fish != fish or result.has(Memory { year: bite.year, lure: bite.mother.lure })
  }

  claim every memory in result {
    any bite in bites {
      bite.fish == fish and bite.year == memory.year and bite.mother.lure == memory.lure
    }
  }

  bites
    .filter(bite => bite.fish == fish)
    .map(bite => Memory { year: bite.year, lure: bite.mother.lure })
}

pub fn verdict(bites: [Encounter], fish: Fish, lure: Lure, year: Year) -> Verdict {
  wariness.decide(fish.kind, memories(bites, fish), lure, year)
}

// A mussel is either a founder in its own reach, or it grew up where one of these bites left it,
// and takes after that bite's parents.
pub spec fn belongs(one: Mussel, reach: Reach, year: Int, bites: [Encounter]) -> Bool {
  match one.ride {
    none => mussel.founders(reach).has(one)
    some(ride) => ride < bites.size
      and bites[ride].has_settled(reach, year)
      and lure.takes_after(one.lure, bites[ride].mother.lure, bites[ride].father.lure)
  }
}

pub spec fn has_true_parents(encounter: Encounter, bites: [Encounter]) -> Bool {
  belongs(encounter.mother, encounter.reach(), encounter.year, bites)
    and belongs(encounter.father, encounter.reach(), encounter.year, bites)
}

pub spec fn is_earlier(first: Encounter, second: Encounter) -> Bool {
  first.year < second.year or (first.year == second.year and first.day < second.day)
}

// Time only runs forward. Two fish may come on the same day, but one fish can't come twice.
pub spec fn can_follow(first: Encounter, second: Encounter) -> Bool {
  is_earlier(first, second)
    or (first.year == second.year and first.day == second.day and first.fish != second.fish)
}

pub spec fn is_in_date_order(encounters: [Encounter]) -> Bool {
  every later in 0..encounters.size {
    every earlier in 0..later { can_follow(encounters[earlier], encounters[later]) }
  }
}

// How much a bite puts a fish off a lure. It has to be that fish's own, and on an earlier date.
spec fn deterrence(bite: Encounter, encounter: Encounter) -> Int {
  if bite.fish != encounter.fish or not is_earlier(bite, encounter) { return 0 }
  Memory { year: bite.year, lure: bite.mother.lure }.sting(encounter.mother.lure, encounter.year)
}

// The rule for biting, by the calendar. It gives the same answer however `bites` is ordered, and
// whatever is bitten later.
pub spec fn is_willing(encounter: Encounter, bites: [Encounter]) -> Bool {
  encounter.fish.kind.appeal(encounter.mother.lure) > bites.sum(bite => deterrence(bite, encounter))
}

pub type Ledger { pub readonly bites: List<Encounter> }
  // What comes before a bite in the list came before it in time.
  claim is_in_date_order(@bites)
  // Each fish chose to bite, given just what it had bitten before.
  claim every at, bite in @bites {
    verdict(@bites[..at], bite.fish, bite.mother.lure, bite.year) == :bites
  }
  // The same goes by the calendar: just its bites of earlier dates had a say.
  claim every bite in @bites { is_willing(bite, @bites) }
  // No fish ever fell for the same lure twice in a year.
  claim @bites.all_distinct(bite => (bite.fish, bite.year, bite.mother.lure))
  // The parents of each brood were where the fish was, and got there by an earlier ride or were
  // founders. So every ride leads back to the founders.
  claim every at, bite in @bites { has_true_parents(bite, @bites[..at]) }

pub fn Ledger.new() -> Ledger { Ledger { bites: [] } }

// Shows a lure to a fish, and records the bite if there is one.
pub fn Ledger.offer(edit self, encounter: Encounter) -> Verdict {
  proved require has_true_parents(encounter, @bites)
  proved require every bite in @bites { can_follow(bite, encounter) }
  claim result == verdict(old @bites, encounter.fish, encounter.mother.lure, encounter.year)
  claim (result == :bites) == is_willing(encounter, old @bites)
  claim (result == :not_tempted) == (encounter.fish.kind.appeal(encounter.mother.lure) == 0)
  claim @bites == if result == :bites { old @bites + [encounter] } else { old @bites }

  answer = verdict(@bites, encounter.fish, encounter.mother.lure, encounter.year)
  if answer == :bites { @bites.push(encounter) }
  answer
}

// The rides that brought a mussel's line from a founder, from mother to daughter, ending with
// `ride`.
pub fn Ledger.lineage(self, ride: Size) -> List<Encounter> {
  require ride < @bites.size
  decreases ride
  claim result.size > 0 and result[result.size - 1] == @bites[ride]
  claim every leg in result { @bites.has(leg) }
  claim mussel.founders(result[0].reach()).has(result[0].mother)

  // Each leg starts where the one before dropped its larvae, once they had grown.
  claim every at in 1..result.size {
    result[at - 1].has_settled(result[at].reach(), result[at].year)
  }

  // Each leg's mother was a passenger on the one before.
  claim every at in 1..result.size {
    result[at].mother.ride is some(earlier) and @bites.get(earlier) == result[at - 1]
  }

  bite = @bites[ride]
  earlier = bite.mother.ride else return [bite]
  @lineage(earlier) + [bite]
}
