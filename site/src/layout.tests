// The windows that the page is measured in, and the geometry of the boxes that it draws.
import test_tabs { BoundingBox, BrowserTab }

// The smallest phones that the page is for, each way up, and windows of every shape beyond them,
// with one on each side of every width at which the layout changes.
pub const phones: List<(Int, Int)> = [
  (320, 568), (360, 740), (390, 844), (412, 915), (667, 375), (844, 390), (932, 430),
]

pub const windows: List<(Int, Int)> = [
  (543, 568), (544, 568), (767, 500), (768, 1024), (1093, 530), (1151, 640), (1151, 720),
  (1152, 500), (1366, 600), (1440, 900), (2560, 1440),
]

// A test that calls this runs once for each of them.
pub fn any_size() -> (Int, Int) { (phones + windows)[each(0..phones.size + windows.size)] }

pub fn is_phone(size: (Int, Int)) -> Bool { min(size.0, size.1) < 500 }

// Whether no two of these boxes overlap.
pub fn are_all_clear(boxes: [BoundingBox]) -> Bool {
  for at, box in boxes {
    if not are_clear_of([box], boxes[..at]) { return false }
  }

  true
}

// Whether none of these boxes overlaps any of the others.
pub fn are_clear_of(boxes: [BoundingBox], others: [BoundingBox]) -> Bool {
  boxes.all(box => not others.any(other => other.overlaps(box)))
}

// Whether there's this much room between two boxes, across or down.
pub fn are_apart(one: BoundingBox, other: BoundingBox, room: F64) -> Bool {
  not other.overlaps(BoundingBox {
    x: one.x - room,
    y: one.y - room,
    width: one.width + 2.0 * room,
    height: one.height + 2.0 * room,
  })
}

// Whether every match lies between the window's sides.
pub fn is_whole(tab: BrowserTab, target: Str, width: Int) -> Bool {
  tab.bounding_boxes(target).all(box => 0.0 <= box.x and box.x + box.width <= F64(width))
}

// Whether all of the one box is inside the other, to within the half pixel that scrolling rounds.
pub fn lies_in(inner: BoundingBox, outer: BoundingBox) -> Bool {
  outer.x - 0.5 <= inner.x
    and outer.y - 0.5 <= inner.y
    and inner.x + inner.width <= outer.x + outer.width + 0.5
    and inner.y + inner.height <= outer.y + outer.height + 0.5
}

pub fn window_box(size: (Int, Int)) -> BoundingBox {
  BoundingBox { x: 0.0, y: 0.0, width: F64(size.0), height: F64(size.1) }
}

test "any two boxes that overlap are noticed, wherever they are in the list" {
  row = [0.0, 20.0, 40.0].map(x => BoundingBox { x, y: 0.0, width: 10.0, height: 10.0 })
  expect are_all_clear(row) and are_clear_of(row[..1], row[1..])
  for box in row {
    nudged = BoundingBox { ..box, x: box.x + 5.0 }
    expect not are_all_clear(row + [nudged]) and not are_clear_of([nudged], row)
  }
}
