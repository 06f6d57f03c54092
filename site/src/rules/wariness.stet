// Whether a fish bites. That depends on the lure and on what the fish remembers, and on nothing
// else: there is no luck in it.
import ./calendar { Year }
import ./fish { Kind }
import ./lure { Lure }

// Lures this far apart on the chart don't remind a fish of each other.
const likeness_limit = 30

// A lure that once fooled a fish.
pub data Memory { year: Year, lure: Lure }

pub type Verdict = bites | too_wary | not_tempted

table freshness(years_ago: Int) -> Int {
  0    => 100
  1    => 60
  2    => 30
  else => 0
}

pub fn Memory.is_fresh(self, year: Year) -> Bool { freshness(year - @year) > 0 }

// How much one memory puts a fish off a lure. Different markings are a good disguise.
pub fn Memory.sting(self, lure: Lure, year: Year) -> Int {
  claim 0 <= result <= 100

  likeness = max(100 - 100 * lure.gap(@lure) / (likeness_limit * likeness_limit), 0)
  sting = likeness * freshness(year - @year) / 100
  if lure.markings == @lure.markings { sting } else { sting / 4 }
}

pub fn wariness(memories: [Memory], lure: Lure, year: Year) -> Int {
  memories.sum(memory => memory.sting(lure, year))
}

pub fn decide(kind: Kind, memories: [Memory], lure: Lure, year: Year) -> Verdict {
  claim (result == :bites) == (kind.appeal(lure) > wariness(memories, lure, year))

  // Nothing makes a fish bite what its kind doesn't eat.
  claim if result == :bites { lure.gap(kind.favorite()) < kind.leeway * kind.leeway }

  // No fish falls for the same lure twice in a year.
  claim if memories.has(Memory { year, lure }) { result != :bites }

  // No fish is wary for good: three quiet years, and it bites whatever it likes.
  claim if memories.all(memory => year - memory.year >= 3) { result != :too_wary }

  appeal = kind.appeal(lure)
  if appeal == 0 { return :not_tempted }
  if appeal > wariness(memories, lure, year) { :bites } else { :too_wary }
}
