import ./diary
import ./river

test "every event is told on its day, however slow the frames" (seed: Int, hundredths: u8) {
  orders: List<river.Order> = [:schedule(:mouth, :march), :schedule(:heron, :may)]
  events = chronicle.events(diary.replay(seed, :gentle, [orders]), 1)
  var reel = Reel(events)
  while not reel.is_finished() {
    told = reel.told.size
    reel.advance((F64(hundredths) + 1.0) / 100.0)
    if reel.told.size > told { expect reel.today() == events[told].day }

    boarded = reel.told.count(event => event.outcome == :boarded)
    expect reel.carriers().size == boarded - reel.told.count(event => event.outcome is :dropped(_))
  }

  expect reel.told == events
}

test "a flood comes after the last event, and is dwelt on, however slow the frames" (
  seed: Int,
  hundredths: u8,
) {
  orders: List<river.Order> = [:schedule(:mouth, :march), :schedule(:heron, :may)]
  events = chronicle.events(diary.replay(seed, :gentle, [orders]), 1)
  seconds = (F64(hundredths) + 1.0) / 100.0
  var reel = Reel(events, flood: Flood { stretch: :brook, losses: [] }), seen = 0.0
  while not reel.is_finished() {
    if reel.flood is not none {
      expect reel.told == events
      seen += seconds
    }

    reel.advance(seconds)
  }

  expect seen >= 3.0
}
