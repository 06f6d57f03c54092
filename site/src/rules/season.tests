import random
import ./mussel { Mussel }

fn waving(parents: List<Mussel>, month: Month) -> Bed {
  var bed = Bed(parents)
  bed.schedule(month)
  bed
}

test "a bite in April puts a fish off in September, and not the other way round" (seed: Int) {
  // A ride in year 1 has left two mussels at Willow Pool, with the same lure as their mother's.
  founders = mussel.founders(:landing)
  (mother, father) = (founders[0], founders[1])
  var ledger = Ledger()
  _ = ledger.offer(Encounter {
    year: 1,
    day: 120,
    fish: :bonnie,
    waters: Waters {},
    mother,
    father,
  })

  young = List.filled_by(2, at => Mussel { id: 12 + at, lure: mother.lure, ride: 0 })

  // The bed with the later month is listed first.
  var beds = Map<Reach, Bed>(), rng = random.new(seed)
  beds[:willow] = waving(young, :september)
  beds[:landing] = waving(founders, :april)
  looks = play(edit ledger, encounters(beds, 5, Waters {}, edit rng))

  // All six bass are at Willow Pool in September, so the three that bit in April leave it to the
  // rest.
  bites = ledger.bites[1..]
  expect bites.map(bite => bite.reach())
    == [:landing, :landing, :landing, :willow, :willow, :willow]
  expect Set.of(bites.map(bite => bite.fish)) == Set.of(fish.Kind.bass.fish())
  for look in looks.filter(look => look.verdict == :too_wary) {
    expect look.encounter.reach() == :willow
  }
}

test "a mother's broods go to the first three that come" (seed: Int) {
  var beds = Map<Reach, Bed>(), rng = random.new(seed), ledger = Ledger()
  beds[:mouth] = waving(mussel.founders(:mouth), :march)
  meetings = encounters(beds, 1, Waters {}, edit rng)
  _ = play(edit ledger, meetings)

  // All six bass are at Reed Mouth in March, and her lure tempts nothing else.
  days = meetings.filter(it => it.fish.kind == :bass).map(it => it.day).sorted()
  expect days.size == 6 and ledger.bites.map(bite => bite.day) == days[..3]
}
