// The timetable's outlook: what the keeper can expect from a lure in a given month, going by what
// the fish remember now and by the other lures that they may bite first.
import ./calendar { Month }
import ./fish { Fish, Kind }
import ./ledger
import ./lure { Lure }
import ./river { River }
import ./season
import ./travels
import ./valley { Reach }
import ./wariness { Memory }

// How one kind of fish meets a lure. `drops` has each reach where a visitor could leave larvae,
// from the lowest up, and is empty for a kind that isn't a host. `usual_drop` is the one that the
// most days of the month lead to. `sure_takers` are the `takers` that will still be willing when
// they come, whatever happens at the other beds.
pub data Outlook {
  key kind: Kind,
  visitors: Size,
  takers: Size,
  sure_takers: Size,
  is_tempted: Bool,
  drops: List<Reach>,
  usual_drop: Reach?,
}

// With no lure, it just says who passes and where they go.
pub fn of(river: River, reach: Reach, lure: Lure?, kind: Kind, month: Month) -> Outlook {
  waters = river.waters()
  visitors = kind.fish().filter(fish => not season.days_at(reach, fish, month, waters).is_empty())
  takers = visitors.filter(
    fish => lure is some(it) and ledger.verdict(river.ledger.bites, fish, it, river.year) == :bites
  )

  // If any will bite, it's only their journeys that matter.
  carriers = if takers.is_empty() { visitors } else { takers }
  drops = carriers.flat_map(fish => drops_from(river, reach, fish, month))
  stops = travels.route(kind).filter(stop => drops.has(stop))
  Outlook {
    kind,
    visitors: visitors.size,
    takers: takers.size,
    sure_takers: takers.count(fish => lure is some(it) and is_sure(river, reach, it, fish, month)),
    is_tempted: lure is some(it) and kind.appeal(it) > 0,
    drops: stops,
    usual_drop: stops.max_by(stop => drops.count(other => other == stop)),
  }
}

// Whether a fish would bite even after biting every other lure that it could come to first.
fn is_sure(river: River, reach: Reach, lure: Lure, fish: Fish, month: Month) -> Bool {
  (year, waters) = (river.year, river.waters())
  last_day = season.days_at(reach, fish, month, waters).last() else return false
  memories = ledger.memories(river.ledger.bites, fish)
  var to_come = List<Memory>()
  for other, bed in river.beds {
    rival = bed.mother.lure
    if other == reach or wariness.decide(fish.kind, memories, rival, year) != :bites { continue }
    first_day = season.days_at(other, fish, bed.month else continue, waters).first() else continue
    if first_day < last_day { to_come.push(Memory { year, lure: rival }) }
  }

  wariness.decide(fish.kind, memories + to_come, lure, year) == :bites
}

fn drops_from(river: River, reach: Reach, fish: Fish, month: Month) -> List<Reach> {
  ride_days = fish.kind.ride_days else return []
  waters = river.waters()
  season.days_at(reach, fish, month, waters)
    .map(day => travels.place(fish, day + ride_days, waters))
}

// The kinds that will bite at a bed as it's planned now. There are none if it's resting.
pub fn takers(river: River, reach: Reach) -> List<Outlook> {
  bed = river.beds.get(reach) else return []
  month = bed.month else return []
  outlooks = Kind.all.map(kind => of(river, reach, bed.mother.lure, kind, month))
  outlooks.filter(it => it.takers > 0)
}
