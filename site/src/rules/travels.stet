// Where each fish is on each day. Every year it swims up its kind's route as far as the passages
// allow, lingers there, and is home again by winter.
import ./calendar { Day }
import ./fish { Fish, Kind }
import ./valley { Barrier, Reach }

// A fish's progress along its route is counted in hundredths of a reach.
pub const whole_reach = 100

pub type Delay = Int where -15 <= it <= 15

// A year's river, as the fish find it. `open` has the passages that let them through, and `delay`
// is how many days late they all set out.
pub data Waters { open: List<Barrier> = [], delay: Delay = 0 }

// `pace` is the days that a fish takes over each reach.
data Timetable { sets_out: Day, pace: Int, home_by: Day }

table timetable(kind: Kind) -> Timetable {
  :bass    => Timetable { sets_out: 105, pace: 15, home_by: 320 }
  :darter  => Timetable { sets_out: 100, pace: 25, home_by: 330 }
  :walleye => Timetable { sets_out: 64, pace: 9, home_by: 235 }
  :trout   => Timetable { sets_out: 200, pace: 16, home_by: 350 }
  :carp    => Timetable { sets_out: 120, pace: 24, home_by: 335 }
  :sunfish => Timetable { sets_out: 140, pace: 30, home_by: 290 }
}

// The days on which a kind leaves home and is back again.
pub fn away(kind: Kind, waters: Waters) -> (Day, Day) {
  (timetable(kind).sets_out + waters.delay, timetable(kind).home_by)
}

// The reaches that a kind swims through, from its winter home upward.
pub table route(kind: Kind) -> List<Reach> {
  :bass    => [:mouth, :landing, :heron, :willow, :mill, :forks]
  :darter  => [:heron, :alder, :cress, :fern]
  :walleye => [:mouth, :landing, :heron, :willow, :mill, :forks, :glide, :tarn]
  :trout   => [:willow, :mill, :forks, :gorge, :source]
  :carp    => [:mouth, :landing, :heron, :willow, :mill]
  :sunfish => [:heron, :alder, :cress]
}

// How many reaches a kind can climb before its route ends or a barrier stops it.
fn climbable(kind: Kind, open: [Barrier]) -> Int {
  reaches = route(kind)
  reaches[1..].find_where(reach => not reach.can_be_entered(open)) else reaches.size - 1
}

pub fn progress(fish: Fish, day: Day, waters: Waters) -> Int {
  Timetable { sets_out, pace, home_by } = timetable(fish.kind)
  climbed = (day - fish.lag - sets_out - waters.delay) * whole_reach / pace
  left_to_descend = (home_by + fish.lag - day) * whole_reach / pace
  min(climbed, left_to_descend).clamp(0, climbable(fish.kind, waters.open) * whole_reach)
}

pub fn place(fish: Fish, day: Day, waters: Waters) -> Reach {
  // No fish is ever beyond a barrier whose passage is shut.
  claim every barrier: Barrier { waters.open.has(barrier) or not lies_beyond(result, barrier) }

  route(fish.kind)[(progress(fish, day, waters) + whole_reach / 2) / whole_reach]
}

// This is read off the map, so that it doesn't share a mistake with the routes.
spec fn lies_beyond(reach: Reach, barrier: Barrier) -> Bool {
  match barrier {
    :weir => reach is :mill | :forks | :glide | :tarn | :gorge | :source
    :culvert => reach is :alder | :cress | :fern
    :sluice => reach is :glide | :tarn
    :falls => reach is :gorge | :source
  }
}

// The barriers on a kind's route, from the lowest up.
pub fn barriers_met(kind: Kind) -> List<Barrier> {
  route(kind).filter_map(reach => Barrier.all.first_where(barrier => barrier.above == reach))
}

// The shut barriers that keep a kind from a reach on its route, from the lowest up.
pub fn in_the_way(kind: Kind, reach: Reach, open: [Barrier]) -> List<Barrier> {
  barriers_met(kind).filter(it => it.above.height() <= reach.height() and not open.has(it))
}

pub fn highest_reach(kind: Kind, open: [Barrier]) -> Reach { route(kind)[climbable(kind, open)] }

pub fn is_reachable(reach: Reach, open: [Barrier]) -> Bool {
  Kind.all.any(kind => route(kind)[..climbable(kind, open) + 1].has(reach))
}
