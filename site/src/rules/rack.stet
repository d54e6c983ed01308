// The rack is one long track that zigzags under the floor, where marbles queue for the screw.

// Each marble has a number of its own, which gives it its color.
pub type Marble = Size

pub fn numbered(first: Marble, count: Size) -> List<Marble> {
  claim result.size == count
  claim every marble: Marble {
    result.count_of(marble) == Int(first <= marble < first + count)
  }

  var marbles = List<Marble>()
  for k in 0..count {
    invariant every marble: Marble { marbles.count_of(marble) == Int(first <= marble < first + k) }

    marbles.push(first + k)
  }

  marbles
}

// Distances along the track are in marbles, and are measured back from the foot of the screw.
pub const shelf_length = 264
pub const shelf_count = 16
pub const marbles_per_column = 4
pub const ticks_per_marble = 2

// `due` is the tick at which the marble would reach the screw if nothing were in its way.
pub data Spare { marble: Marble, due: Int }

pub type Rack { pub readonly queue: List<Spare> }

pub spec fn Rack.copies_of(self, marble: Marble) -> Int {
  @queue.count(spare => spare.marble == marble)
}

pub fn Rack.new(first: Marble, count: Size) -> Rack {
  claim result.queue.size == count
  claim every marble: Marble {
    result.copies_of(marble) == Int(first <= marble < first + count)
  }

  Rack { queue: numbered(first, count).map(marble => Spare { marble, due: 0 }) }
}

// The floor is the track's first stretch, so a marble may land ahead of some that are rolling by.
pub fn Rack.catch_marble(edit self, marble: Marble, column: Int, now: Int) {
  claim @queue.size == old @queue.size + 1

  distance = shelf_count * shelf_length + (column + 1) * marbles_per_column
  due = now + distance * ticks_per_marble
  @queue.insert(@queue.partition_point(spare => spare.due <= due), Spare { marble, due })
}

pub fn Rack.take_first(edit self, now: Int) -> Marble? {
  claim @queue.size == old @queue.size - (if result is none { 0 } else { 1 })

  first = try @queue.first()
  if first.due > now { return none }
  @queue.remove(0).marble
}

pub fn Rack.take_last(edit self) -> Marble? {
  claim (result is none) == (old @queue.size == 0)
  claim @queue.size == max(old @queue.size - 1, 0)

  @queue.pop()?.marble
}

test "a marble that lands nearer the screw gets there first, once it has had time to roll" {
  var rack = Rack(0, 0)
  rack.catch_marble(7, 60, 0)
  rack.catch_marble(8, 2, 10)
  expect rack.take_first(100) is none
  expect rack.take_first(10_000) == 8 and rack.take_first(10_000) == 7
  expect rack.take_first(10_000) is none and rack.take_last() is none
}
