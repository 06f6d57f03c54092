// The grants that pay for passages, pumps and boulders.

const first_grants = 2

pub type Grants { pub readonly earned: Int = first_grants, pub readonly spent: Size = 0 }
  claim @spent <= @earned

pub fn Grants.new() -> Grants { Grants {} }

pub fn Grants.in_hand(self) -> Int {
  claim result >= 0
  claim result + @spent == @earned

  @earned - @spent
}

pub fn Grants.earn(edit self, count: Size) {
  claim @in_hand() == old @in_hand() + count

  @earned += count
}

pub fn Grants.spend(edit self, count: Size) {
  proved require count <= @in_hand()

  @spent += count
}
