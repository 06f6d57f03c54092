// One year's luring: which fish come by each bed, and what they make of its lure.
import random { Rng }
import ./bed { Bed }
import ./calendar { LureDay, Month, Year }
import ./fish { Fish }
import ./ledger { Encounter, Ledger }
import ./travels
import ./valley { Barrier, Reach }
import ./wariness { Verdict }

// Each bite takes a brood, and a mother draws in her lure when she has none left.
pub const broods_a_year = 3

pub data Look { encounter: Encounter, verdict: Verdict }

pub fn days_at(reach: Reach, fish: Fish, month: Month, open: [Barrier]) -> List<LureDay> {
  claim every day in result { travels.place(fish, day, open) == reach }
  claim every day in result {
    month.first_day <= day < month.first_day + calendar.days_in_month
  }

  month.days().filter(day => travels.place(fish, day, open) == reach)
}

// Whether an encounter is with the lure of the bed that the fish is passing, in its month.
pub spec fn is_at_bed(
  encounter: Encounter,
  beds: Map<Reach, Bed>,
  year: Year,
  open: [Barrier],
) -> Bool {
  bed = beds.get(encounter.reach()) else return false
  month = bed.month else return false
  month.first_day <= encounter.day < month.first_day + calendar.days_in_month
    and encounter.mother == bed.mother
    and encounter.father == bed.father
    and encounter.year == year
    and encounter.open == open
}

// Every fish that is at a bed during its month comes to look once. Only the day is left to chance.
pub fn encounters(
  beds: Map<Reach, Bed>,
  year: Year,
  open: List<Barrier>,
  edit rng: Rng,
) -> List<Encounter> {
  claim every encounter in result { is_at_bed(encounter, beds, year, open) }
  claim ledger.is_in_date_order(result)
  claim result.all_distinct(encounter => (encounter.fish, encounter.reach()))

  var found = List<Encounter>()
  for reach, bed in beds {
    invariant every encounter in found { is_at_bed(encounter, beds, year, open) }
    invariant every encounter in found { not _rest.has(encounter.reach()) }
    invariant found.all_distinct(encounter => (encounter.fish, encounter.reach()))

    month = bed.month else continue
    spec to_visit = _rest
    for at, fish in Fish.all {
      invariant every encounter in found { is_at_bed(encounter, beds, year, open) }
      invariant every encounter in found {
        encounter.reach() == reach or not to_visit.has(encounter.reach())
      }

      invariant every encounter in found { encounter.reach() != reach or Int(encounter.fish) < at }
      invariant found.all_distinct(encounter => (encounter.fish, encounter.reach()))

      days = days_at(reach, fish, month, open)
      if days.is_empty() { continue }
      day = days[rng.below(days.size)]
      found.push(Encounter { year, day, fish, open, mother: bed.mother, father: bed.father })
    }
  }

  found.sort_by(encounter => encounter.day)
  found
}

// Offers each lure in turn, for as long as its mother has a brood to give.
pub fn play(edit book: Ledger, meetings: [Encounter]) -> List<Look> {
  proved require every encounter in meetings { ledger.has_true_parents(encounter, book.bites) }
  proved require ledger.is_in_date_order(meetings)
  proved require every bite in book.bites {
    every encounter in meetings { bite.year < encounter.year }
  }

  claim (old book.bites).is_prefix_of(book.bites)
  claim every at in (old book.bites.size)..book.bites.size { meetings.has(book.bites[at]) }

  var looks = List<Look>()
  for encounter in meetings {
    spent =
      looks.count(look => look.verdict == :bites and look.encounter.mother == encounter.mother)
    if spent >= broods_a_year { continue }
    looks.push(Look { encounter, verdict: book.offer(encounter) })
  }

  looks
}
