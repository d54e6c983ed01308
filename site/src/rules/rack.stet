// The rack is one long track that zigzags under the floor, where marbles queue for the screw.
import ./grid

// Each marble has a number of its own, which gives it its color.
pub type Marble = Size

pub fn numbered(first: Marble, count: Size) -> List<Marble> {
  claim result.size == count
  claim every marble: Marble {
    result.count_of(marble) == Int(first <= marble < first + count)
  }

  var marbles = List<Marble>()
  for k in 0..count { marbles.push(first + k) }

  marbles
}

// Distances along the track are in marbles, and are measured back from the foot of the screw.
pub const shelf_length = 264
pub const shelf_count = 16
pub const marbles_per_column = 4
pub const ticks_per_marble = 2

// No marble takes more ticks than this to roll the whole track, which is two and a half minutes.
pub const longest_roll = 9000

// `due` is the tick at which the marble would reach the screw if nothing were in its way.
pub data Spare { marble: Marble, due: Int }

pub type Rack { pub readonly queue: List<Spare> }
  claim every later in 0..@queue.size {
    every earlier in 0..later { @queue[earlier].due <= @queue[later].due }
  }

pub spec fn Rack.copies_of(self, marble: Marble) -> Int {
  @queue.count(spare => spare.marble == marble)
}

pub fn Rack.new(first: Marble, count: Size) -> Rack {
  claim result.queue.size == count
  claim every marble: Marble {
    result.copies_of(marble) == Int(first <= marble < first + count)
  }

  Rack { queue: numbered(first, count).map(marble => Spare { marble, due: 0 }) }
}

// Whether no marble has left since then, or got ahead of one that had already rolled all the way.
pub spec fn Rack.keeps_places(self, before: Rack, now: Int) -> Bool {
  every place, spare in before.queue {
    if spare.due <= now { @queue.get(place) == spare } else { @queue.has(spare) }
  }
}

// The marble at the head of the queue, if it has reached the screw.
pub spec fn Rack.waiting(self, now: Int) -> Marble? {
  if @queue.first() is some(first) and first.due <= now { first.marble } else { none }
}

// The floor is the track's first stretch, so a marble may land ahead of some that are rolling by.
pub fn Rack.catch_marble(edit self, marble: Marble, column: Int, now: Int) {
  require 0 <= column < grid.columns
  claim @queue.size == old @queue.size + 1 and @keeps_places(old self, now)
  claim every spare in @queue { (old @queue).has(spare) or spare.due < now + longest_roll }

  distance = shelf_count * shelf_length + (column + 1) * marbles_per_column
  due = now + distance * ticks_per_marble
  @queue.insert(@queue.partition_point(spare => spare.due <= due), Spare { marble, due })
}

// The marbles from an emptied cup needn't roll, and join those that are waiting for the screw.
pub fn Rack.add_emptied(edit self, marbles: [Marble], now: Int) {
  claim @queue.size == old @queue.size + marbles.size
  claim every spare in @queue { (old @queue).has(spare) or spare.due == now }
  claim every marble: Marble {
    @copies_of(marble) == old @copies_of(marble) + marbles.count_of(marble)
  }

  for marble in marbles {
    @queue.insert(@queue.partition_point(spare => spare.due <= now), Spare { marble, due: now })
  }
}

pub fn Rack.take_first(edit self, now: Int) -> Marble? {
  claim result == old @waiting(now)
  claim @queue == (old @queue)[Int(result is not none)..]

  first = try @queue.first()
  if first.due > now { return none }
  @queue.remove(0).marble
}

pub fn Rack.take_last(edit self) -> Marble? {
  claim (result is none) == (old @queue.size == 0)
  claim @queue.size == max(old @queue.size - 1, 0)

  @queue.pop()?.marble
}

test "a marble that lands nearer the screw gets there first, once it has had time to roll" {
  var rack = Rack(0, 0)
  rack.catch_marble(7, 60, 0)
  rack.catch_marble(8, 2, 10)
  expect rack.take_first(100) is none
  expect rack.take_first(10_000) == 8 and rack.take_first(10_000) == 7
  expect rack.take_first(10_000) is none and rack.take_last() is none
}

test "an emptied marble waits behind those that have arrived, and ahead of any still rolling" {
  var rack = Rack(0, 1)
  rack.catch_marble(7, 60, 0)
  rack.add_emptied([8], 10)
  expect rack.take_first(10) == 0 and rack.take_first(10) == 8 and rack.take_first(10) is none
}
