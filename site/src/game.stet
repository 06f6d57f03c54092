// The saved game, and the part of the river that the keeper is looking at.
import storage
import widgets/dialog
import ./rules/ancestry
import ./rules/diary { Diary }
import ./rules/river { Order }
import ./rules/valley { Reach }
import ./rules/weather { Climate }

pub table Tab | title: Str {
  bed         | "Bed"
  fish        | "Fish"
  story       | "Story"
}

const seed_count = 1_000_000

var first_seed = Random.below(seed_count)

live saved = storage.slot("river-diary", fresh_diary(@first_seed, :gentle))
pub live is_save_unreadable = @saved.is_unreadable

// These are apart from `river`, so that giving an order doesn't replay every year.
live seed = @saved.value.seed
live climate = @saved.value.climate
live past = @saved.value.past
live thawed = diary.replay(@seed, @climate, @past)

pub live river = diary.obeying(@thawed, @saved.value.pending)
pub var reach = Reach.landing
pub var tab = Tab.bed

// The id of the mussel whose story is told. With none, it's the story of the bed itself.
pub var traced: Size? = none
pub live story = ancestry.story(@river, @reach, @traced)

// One bed starts with a good plan, so that the first year shows a ride.
fn fresh_diary(seed: Int, climate: Climate) -> Diary {
  Diary { seed, climate, pending: [:schedule(:landing, :may)] }
}

pub fn visit(chosen: Reach) {
  @reach = chosen
  @traced = none
}

pub fn turn_to(chosen: Tab) { @tab = chosen }

pub fn trace(id: Size?) { @traced = id }

// Every change to the game is saved here. A tab that the browser froze may have missed another
// tab's saves, so that `seen` is out of date. Then it just catches up, and this returns false.
fn save(seen: Diary, next: Diary) -> Bool {
  @saved.change(it => {
    if it != seen { return false }
    it = next
    true
  })
}

pub fn give(order: Order) {
  seen = copy @saved.value
  var next = copy seen
  next.add(order)
  _ = save(seen, next)
}

// Returns false if the year wasn't run.
pub fn close_year() -> Bool {
  seen = copy @saved.value
  var next = copy seen
  next.close_year()
  save(seen, next)
}

pub action reopen_year() {
  skip if running

  seen = copy @saved.value
  if not seen.pending.is_empty() {
    is_agreed = await dialog.confirm(
      "Take back year {seen.past.size}?",
      detail: "The plans that you’ve made since will be lost.",
      accept: "Take it back",
      is_destructive: true,
    )

    if not is_agreed { return }
  }

  var next = copy seen
  next.reopen_year()
  _ = save(seen, next)
}

pub action start_again(chosen: Climate) {
  skip if running

  seen = copy @saved.value
  is_agreed = await dialog.confirm(
    "Start a new river?",
    detail: "This river and its beds will be lost.",
    accept: "Start again",
    is_destructive: true,
  )

  if is_agreed and save(seen, fresh_diary(Random.below(seed_count), chosen)) {
    visit(:landing)
    @tab = :bed
  }
}
