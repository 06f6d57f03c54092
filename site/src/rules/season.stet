// One year's luring: which fish come by each bed, and what they make of its lure.
import random { Rng }
import ./bed { Bed }
import ./calendar { LureDay, Month, Year }
import ./fish { Fish }
import ./ledger { Encounter, Ledger, can_follow, has_true_parents, is_in_date_order }
import ./travels { Waters }
import ./valley { Reach }
import ./wariness { Verdict }

// Each bite takes a brood, and a mother draws in her lure when she has none left.
pub const broods_a_year = 3

pub data Look { encounter: Encounter, verdict: Verdict }

// Whether a fish is in a reach on this day of a month.
pub spec fn is_passing(
  fish: Fish,
  reach: Reach,
  month: Month,
  day: LureDay,
  waters: Waters,
) -> Bool {
  month.first_day <= day < month.first_day + calendar.days_in_month
    and travels.place(fish, day, waters) == reach
}

pub fn days_at(reach: Reach, fish: Fish, month: Month, waters: Waters) -> List<LureDay> {
  claim every day: LureDay {
    result.has(day) == is_passing(fish, reach, month, day, waters)
  }

  month.days().filter(day => travels.place(fish, day, waters) == reach)
}

// Whether an encounter is with the lure of the bed that the fish is passing, in its month.
pub spec fn is_at_bed(
  encounter: Encounter,
  beds: Map<Reach, Bed>,
  year: Year,
  waters: Waters,
) -> Bool {
  bed = beds.get(encounter.reach()) else return false
  month = bed.month else return false
  month.first_day <= encounter.day < month.first_day + calendar.days_in_month
    and encounter.mother == bed.mother
    and encounter.father == bed.father
    and encounter.year == year
    and encounter.waters == waters
}

// Whether a fish is in a reach on any day when that bed's lure is out.
pub spec fn passes_lure(fish: Fish, reach: Reach, beds: Map<Reach, Bed>, waters: Waters) -> Bool {
  month = beds.get(reach)?.month else return false
  any day: LureDay { is_passing(fish, reach, month, day, waters) }
}

pub spec fn has_visit(meetings: [Encounter], fish: Fish, reach: Reach) -> Bool {
  any encounter in meetings { encounter.fish == fish and encounter.reach() == reach }
}

// Every fish that is at a bed during its month comes to look once. Only the day is left to chance.
pub fn encounters(
  beds: Map<Reach, Bed>,
  year: Year,
  waters: Waters,
  edit rng: Rng,
) -> List<Encounter> {
  claim every encounter in result { is_at_bed(encounter, beds, year, waters) }
  claim is_in_date_order(result)
  claim result.all_distinct(encounter => (encounter.fish, encounter.reach()))
  claim every reach: Reach {
    every fish: Fish {
      if passes_lure(fish, reach, beds, waters) { has_visit(result, fish, reach) }
    }
  }

  var found = List<Encounter>()
  for reach, bed in beds {
    invariant every encounter in found { is_at_bed(encounter, beds, year, waters) }
    invariant every encounter in found { not _rest.has(encounter.reach()) }
    invariant found.all_distinct(encounter => (encounter.fish, encounter.reach()))
    invariant every done: Reach {
      every fish: Fish {
        if not _rest.has(done) and passes_lure(fish, done, beds, waters) {
          has_visit(found, fish, done)
        }
      }
    }

    month = bed.month else continue
    spec to_visit = _rest
    for at, fish in Fish.all {
      invariant every encounter in found { is_at_bed(encounter, beds, year, waters) }
      invariant every encounter in found {
        encounter.reach() == reach or not to_visit.has(encounter.reach())
      }

      invariant every encounter in found { encounter.reach() != reach or Int(encounter.fish) < at }
      invariant found.all_distinct(encounter => (encounter.fish, encounter.reach()))
      invariant every done: Reach {
        every other: Fish {
          if (not to_visit.has(done) or (done == reach and Int(other) < at))
              and passes_lure(other, done, beds, waters) {
            has_visit(found, other, done)
          }
        }
      }

      days = days_at(reach, fish, month, waters)
      if days.is_empty() { continue }
      day = days[rng.below(days.size)]
      found.push(Encounter { year, day, fish, waters, mother: bed.mother, father: bed.father })
    }
  }

  found.sort_by(encounter => encounter.day)
  found
}

// How many broods an encounter's mother has given in its year, by the end of `day`.
pub spec fn broods_given(encounter: Encounter, day: Int, bites: [Encounter]) -> Int {
  bites.count(
    bite => bite.mother == encounter.mother and bite.year == encounter.year and bite.day <= day
  )
}

pub spec fn bites_among(looks: [Look]) -> [Encounter] {
  looks.filter(look => look.verdict == :bites).map(look => look.encounter)
}

// The fish was shown the lure, unless the mother had given her last brood by that day.
pub spec fn had_its_turn(encounter: Encounter, looks: [Look], bites: [Encounter]) -> Bool {
  looks.any(look => look.encounter == encounter)
    or broods_given(encounter, encounter.day, bites) == 3
}

// The fish bit just if it was willing, and the mother began that day with a brood to give.
pub spec fn is_fair(look: Look, bites: [Encounter]) -> Bool {
  (look.verdict == :bites) == ledger.is_willing(look.encounter, bites)
    and (look.verdict == :not_tempted)
      == (look.encounter.fish.kind.appeal(look.encounter.mother.lure) == 0)
    and broods_given(look.encounter, look.encounter.day - 1, bites) < 3
}

// What was fair on its day stays fair, whatever is bitten from that day on.
pub proof fn stays_fair(look: Look, bites: [Encounter], later: [Encounter]) {
  require is_fair(look, bites)
  require every bite in later { not ledger.is_earlier(bite, look.encounter) }
  claim is_fair(look, bites + later)
}

// Offers each lure in turn, for as long as its mother has a brood to give.
pub fn play(edit ledger: Ledger, meetings: [Encounter]) -> List<Look> {
  proved require every encounter in meetings { has_true_parents(encounter, ledger.bites) }
  proved require is_in_date_order(meetings)
  proved require every encounter in meetings { encounter.year == meetings[0].year }
  proved require every bite in ledger.bites {
    every encounter in meetings { bite.year < encounter.year }
  }

  claim (old ledger.bites).is_prefix_of(ledger.bites)
  claim every at in (old ledger.bites.size)..ledger.bites.size { meetings.has(ledger.bites[at]) }
  claim ledger.bites == old ledger.bites + bites_among(result)
  claim every look in result { meetings.has(look.encounter) and is_fair(look, ledger.bites) }
  claim every encounter in meetings { had_its_turn(encounter, result, ledger.bites) }
  claim every encounter in meetings {
    broods_given(encounter, calendar.days_in_year, ledger.bites) <= 3
  }

  var looks = List<Look>()
  for at, encounter in meetings {
    invariant ledger.bites == old ledger.bites + bites_among(looks)
    invariant every bite in ledger.bites {
      every next in meetings[at..] { can_follow(bite, next) }
    }

    invariant every look in looks {
      every next in meetings[at..] { can_follow(look.encounter, next) }
    }

    invariant every next in meetings[at..] {
      broods_given(next, next.day, ledger.bites)
        == looks.count(look => look.verdict == :bites and look.encounter.mother == next.mother)
    }

    invariant every other in meetings {
      broods_given(other, calendar.days_in_year, ledger.bites) <= 3
    }

    invariant every look in looks { meetings.has(look.encounter) }
    invariant every look in looks { is_fair(look, ledger.bites) }
    invariant every done in meetings[..at] { had_its_turn(done, looks, ledger.bites) }

    spent =
      looks.count(look => look.verdict == :bites and look.encounter.mother == encounter.mother)
    if spent >= broods_a_year { continue }
    prove broods_given(encounter, calendar.days_in_year, ledger.bites) == spent
    prove broods_given(encounter, encounter.day - 1, ledger.bites) <= spent
    spec before = ledger.bites
    looks.push(Look { encounter, verdict: ledger.offer(encounter) })

    // Each look was fair before this bite, the new one included, and so still is.
    prove every look in looks { is_fair(look, ledger.bites) } by {
      stays_fair(look, before, ledger.bites[before.size..])
    }
  }

  looks
}
