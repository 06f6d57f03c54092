// The valley is a tree of reaches that drains to Reed Mouth. Four barriers stand across it.

// `below` is the next reach downstream.
pub table Reach | title: Str     | short_title: Str | below: Reach? {
  mouth         | "Reed Mouth"   | "Mouth"          | none
  landing       | "Old Landing"  | "Landing"        | :mouth
  heron         | "Heron Bend"   | "Heron"          | :landing
  alder         | "Alder Brook"  | "Alder"          | :heron
  cress         | "Cress Riffle" | "Cress"          | :alder
  fern          | "Fern Spring"  | "Fern"           | :cress
  willow        | "Willow Pool"  | "Willow"         | :heron
  mill          | "Mill Pond"    | "Mill"           | :willow
  forks         | "The Forks"    | "Forks"          | :mill
  glide         | "Long Glide"   | "Glide"          | :forks
  tarn          | "Otter Tarn"   | "Tarn"           | :glide
  gorge         | "Slate Gorge"  | "Gorge"          | :forks
  source        | "Snow Well"    | "Well"           | :gorge
}

// The keeper's goal is a bed in each of these.
pub const headwaters: List<Reach> = [:fern, :tarn, :source]

// A flood hits all the reaches of one stretch.
pub table Stretch | title: Str {
  lowlands        | "Lowlands"
  brook           | "Brook"
  millstream      | "Millstream"
  hills           | "Hills"
}

pub table stretch_of(reach: Reach) -> Stretch {
  :mouth or :landing or :heron         => :lowlands
  :alder or :cress or :fern            => :brook
  :willow or :mill or :forks           => :millstream
  :glide or :tarn or :gorge or :source => :hills
}

// A barrier stands at the foot of the reach `above` it. `cost` is in grants.
pub table Barrier | title: Str     | passage: Str     | above: Reach | cost: Int {
  weir            | "Mill Weir"    | "fish ladder"    | :mill        | 3
  culvert         | "Road Culvert" | "baffled ramp"   | :alder       | 3
  sluice          | "Iron Sluice"  | "bypass channel" | :glide       | 5
  falls           | "Quarry Falls" | "stair of pools" | :gorge       | 5
}

// Whether a fish can swim into this reach from the one below, when these passages are open.
pub fn Reach.can_be_entered(self, open: [Barrier]) -> Bool {
  Barrier.all.all(barrier => barrier.above != self or open.has(barrier))
}

// How many reaches lie between this one and the sea.
pub fn Reach.height(self) -> Int {
  var height = 0, reach = self
  while reach.below is some(next) {
    height += 1
    reach = next
  }

  height
}

expect Reach.mouth.height() == 0 and Reach.fern.height() == 5 and Reach.source.height() == 7
expect Barrier.all.map(barrier => barrier.cost) == [3, 3, 5, 5]
expect not Reach.mill.can_be_entered([:culvert]) and Reach.mill.can_be_entered([:weir])

test "the headwaters are the reaches with nothing above them" {
  expect Reach.all.filter(reach => Reach.all.all(other => other.below != reach)) == headwaters
}
