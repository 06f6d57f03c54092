// The kinds of fish, what each likes to eat, and the individuals that live in the river.
import ./lure { Lure }

// A kind likes lures within `leeway` of its favorite shape and twitch. `ride_days` is how long
// larvae stay on its gills, and is none for a kind on which they die.
pub table Kind | title: Str | shape: lure.Trait | twitch: lure.Trait | leeway: Int
    | ride_days: Int? {
  bass    | "Bass"    | 50 | 48 | 24 | 30
  darter  | "Darter"  | 14 | 68 | 20 | 25
  walleye | "Walleye" | 82 | 20 | 20 | 27
  trout   | "Trout"   | 72 | 86 | 20 | 45
  carp    | "Carp"    | 54 | 16 | 21 | none
  sunfish | "Sunfish" | 38 | 80 | 19 | none
}

pub fn Kind.is_host(self) -> Bool { @ride_days is not none }

pub fn Kind.favorite(self) -> Lure { Lure { shape: @shape, twitch: @twitch } }

// How tempting a lure is, from 100 for the kind's favorite down to 0 at the edge of its taste.
pub fn Kind.appeal(self, lure: Lure) -> Int {
  claim 0 <= result <= 100
  claim (result > 0) == (lure.gap(@favorite()) < @leeway * @leeway)

  max(100 - 100 * lure.gap(@favorite()) / (@leeway * @leeway), 0)
}

pub fn admirers(lure: Lure) -> List<Kind> { Kind.all.filter(kind => kind.appeal(lure) > 0) }

// `lag` is how many days a fish runs behind its kind's timetable.
pub table Fish | title: Str | kind: Kind | lag: Int {
  bruno        | "Bruno"    | :bass      | -10
  bess         | "Bess"     | :bass      | -6
  barnaby      | "Barnaby"  | :bass      | -2
  bonnie       | "Bonnie"   | :bass      | 2
  basil        | "Basil"    | :bass      | 6
  birdie       | "Birdie"   | :bass      | 10
  dot          | "Dot"      | :darter    | -9
  dash         | "Dash"     | :darter    | -3
  dilly        | "Dilly"    | :darter    | 3
  digby        | "Digby"    | :darter    | 9
  wanda        | "Wanda"    | :walleye   | -6
  walter       | "Walter"   | :walleye   | -2
  winnie       | "Winnie"   | :walleye   | 2
  wilbur       | "Wilbur"   | :walleye   | 6
  tilda        | "Tilda"    | :trout     | -9
  tom          | "Tom"      | :trout     | -3
  tess         | "Tess"     | :trout     | 3
  tobias       | "Tobias"   | :trout     | 9
  cyril        | "Cyril"    | :carp      | -6
  clover       | "Clover"   | :carp      | 6
  sunny        | "Sunny"    | :sunfish   | -6
  sid          | "Sid"      | :sunfish   | 6
}

pub fn Kind.fish(self) -> List<Fish> { Fish.all.filter(fish => fish.kind == self) }

// Such as "Bess the bass".
pub fn Fish.full_title(self) -> Text { "{@title} the {@kind.name}" }

expect Kind.bass.appeal(Lure { shape: 50, twitch: 48 }) == 100
expect Kind.bass.appeal(Lure { shape: 62, twitch: 48 }) == 75
expect Kind.bass.appeal(Lure { shape: 74, twitch: 48 }) == 0
expect admirers(Lure { shape: 52, twitch: 30 }) == [:bass, :carp]
expect admirers(Lure { shape: 0, twitch: 0 }).is_empty()
