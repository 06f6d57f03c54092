// A lure is the flap that a mussel waves. Its shape, twitch and markings are all inherited.
import random { Rng }

// How far a youngster's shape or twitch can stray from the average of its parents'.
pub const spread = 12

pub type Trait = Int where 0 <= it <= 100
pub type Markings = plain | striped | spotted | barred

// Shape runs from a worm at 0, through a minnow, to a crayfish at 100. Twitch runs from a slow
// drift to a frantic flutter.
pub data Lure { shape: Trait, twitch: Trait, markings: Markings = :plain }

// The square of the distance between two lures on the chart of shape and twitch.
pub fn Lure.gap(self, other: Lure) -> Int {
  claim 0 <= result <= 20_000

  (across, up) = (@shape - other.shape, @twitch - other.twitch)
  across * across + up * up
}

// The least and the most that the young of two parents can have of a trait.
pub fn inherited_range(mother: Trait, father: Trait) -> (Trait, Trait) {
  average = (mother + father) / 2
  (max(average - spread, 0), min(average + spread, 100))
}

// The 12 is written out, so that a slip in `spread` can't change the rule along with the code.
pub spec fn takes_after(young: Lure, mother: Lure, father: Lure) -> Bool {
  (young.shape - (mother.shape + father.shape) / 2).abs() <= 12
    and (young.twitch - (mother.twitch + father.twitch) / 2).abs() <= 12
}

pub fn breed(mother: Lure, father: Lure, edit rng: Rng) -> Lure {
  claim takes_after(result, mother, father)

  Lure {
    shape: inherit(mother.shape, father.shape, edit rng),
    twitch: inherit(mother.twitch, father.twitch, edit rng),
    markings: inherit_markings(mother.markings, father.markings, edit rng),
  }
}

fn inherit(mother: Trait, father: Trait, edit rng: Rng) -> Trait {
  (least, most) = inherited_range(mother, father)
  least + rng.below(most - least + 1)
}

// One youngster in five draws its markings afresh, so a bed never loses a pattern for good.
fn inherit_markings(mother: Markings, father: Markings, edit rng: Rng) -> Markings {
  match rng.below(5) {
    0 | 1 => mother
    2 | 3 => father
    else => Markings.all[rng.below(Markings.all.size)]
  }
}

table shape_word(shape: Trait) -> Str {
  0..=19  => "worm"
  20..=39 => "elver"
  40..=59 => "minnow"
  60..=79 => "sculpin"
  else    => "crayfish"
}

table twitch_word(twitch: Trait) -> Str {
  0..=19  => "drifting"
  20..=39 => "lazy"
  40..=59 => "steady"
  60..=79 => "darting"
  else    => "frantic"
}

// Such as "darting elver", which is all of a lure that matters to a fish's taste.
pub fn Lure.likeness(self) -> Text { "{twitch_word(@twitch)} {shape_word(@shape)}" }

pub fn Lure.description(self) -> Text { "{@markings.name} {@likeness()}" }
