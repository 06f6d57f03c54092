// The most useful thing to tell the keeper now.
import ./calendar
import ./fish { Kind }
import ./milestones
import ./outlook
import ./ledger
import ./prospects
import ./river { River }
import ./travels
import ./valley { Barrier, Reach }

// `reach` is the place to go and look at, if there is one.
pub data Advice { text: Text, reach: Reach? = none }

pub fn advise(river: River) -> Advice {
  flood_warning(river)
    else farewell(river)
    else new_bed(river)
    else last_year(river)
    else idle_lure(river)
    else first_year(river)
    else passage_to_build(river)
    else next_headwater(river)
}

// The warning that goes beside the advice, as time runs out.
pub fn deadline(river: River) -> Text? {
  if river.year == ledger.last_year_to_ride { return "This is the last year whose rides can grow." }
  if river.is_over() or not prospects.is_too_late(river.year) { return none }
  "Rides this year come too late to grow."
}

// It leads to the reach that has the most to lose.
fn flood_warning(river: River) -> Advice? {
  threatened = Reach.all.filter(reach => prospects.young_at_risk(river, reach) > 0)
  worst = try threatened.max_by(reach => prospects.young_at_risk(river, reach))
  losses = threatened.map(reach => "{prospects.young_at_risk(river, reach)} young at {reach.title}")
  remedy = if river.can_shelter(worst) {
    "Boulders would shelter them, for 1 grant a reach."
  } else {
    "You have no grant left for boulders."
  }

  Advice { text: "This year’s flood will take {losses.join(" and ")}. {remedy}", reach: worst }
}

fn farewell(river: River) -> Advice? {
  if not river.is_over() { return none }
  Advice { text: "Your {calendar.last_year} years as keeper are over." }
}

fn new_bed(river: River) -> Advice? {
  resting = milestones.new_beds(river).filter(reach => river.beds.get(reach)?.month is none)
  reach = try resting.max_by(it => it.height())
  if valley.headwaters.has(reach) {
    return Advice { text: "Mussels have reached {reach.title}!", reach }
  }

  news = "There’s a new bed at {reach.title}!"
  if prospects.is_too_late(river.year) { return Advice { text: news, reach } }
  Advice { text: "{news} Choose its parents, and a month for the lure.", reach }
}

// No lure can bring young now, so none is urged.
fn last_year(river: River) -> Advice? {
  if not prospects.is_too_late(river.year) { return none }
  if river.is_won() { return next_headwater(river) }
  unsettled = valley.headwaters.filter(reach => not river.beds.has(reach))
  unsettled.filter_map(goal => young_at(river, goal)).first()
    else Advice { text: "This is your last year as keeper." }
}

fn young_at(river: River, goal: Reach) -> Advice? {
  if prospects.growing(river, goal).is_empty() { return none }
  Advice {
    text: "Young mussels are growing at {goal.title}. Give them one more year.",
    reach: goal,
  }
}

// It's none if fish can get to the reach this year.
pub fn cut_off_until(river: River, reach: Reach) -> Text? {
  if travels.is_reachable(reach, river.waters().open) { return none }
  if not travels.is_reachable(reach, river.passages.open) { return "until you open the way" }
  "in this drought until you pump the way"
}

fn idle_lure(river: River) -> Advice? {
  for reach, bed in river.beds {
    month = bed.month else continue
    if cut_off_until(river, reach) is some(until) {
      return Advice { text: "No fish can get to {reach.title} {until}.", reach }
    }

    if outlook.takers(river, reach).any(it => it.kind.is_host()) { continue }
    return Advice {
      text: "No host will bite at {reach.title} in {month.title()}. Try another mother or month, or rest the bed.",
      reach,
    }
  }

  if river.is_won() or river.beds.any((_, bed) => bed.month is not none) { return none }
  Advice { text: "Every bed is resting. Visit one, and pick a month in its timetable." }
}

fn first_year(river: River) -> Advice? {
  if river.year > 1 { return none }
  Advice {
    text: "Mussels can’t swim, so their young hitch rides on fish. Get them to the three stars. A lure is ready: run the year, and see who bites.",
  }
}

// This is only said of the first passage. After that, the map's gold coins say it. One that
// was built in a drought would be dry.
fn passage_to_build(river: River) -> Advice? {
  if not river.passages.built.is_empty() or river.weather() == :drought { return none }
  barrier = try Barrier.all.first_where(it => river.can_open(it))
  Advice {
    text: "You have the grants for a fish passage. Pick a striped barrier on the map, such as {barrier.title}.",
  }
}

// The headwaters that are still to be settled take turns, a year each.
fn next_headwater(river: River) -> Advice {
  unsettled = valley.headwaters.filter(reach => not river.beds.has(reach))
  if unsettled.is_empty() {
    return Advice { text: "All three headwaters have mussels. The river is yours to tend." }
  }

  goal = unsettled[river.year % unsettled.size]
  if young_at(river, goal) is some(news) { return news }

  ferry = Kind.all.first_where(kind => travels.route(kind).has(goal)) else panic("no ferry")
  opening = "Only the {ferry.name} goes to {goal.title}"
  for reach in travels.route(ferry).reversed() {
    mussels = river.beds.get(reach)?.mussels else continue
    best = mussels.filter(one => ferry.appeal(one.lure) > 0).max_by(one => ferry.appeal(one.lure))
      else continue
    return Advice { text: "{opening}, and it likes {best.name()}’s lure at {reach.title}.", reach }
  }

  Advice {
    text: "{opening}, and no lure on its route tempts it yet. Pair the mussels nearest its circle on the chart.",
  }
}
