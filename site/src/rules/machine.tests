// Cup 0 feeds cups 1 and 2, and cup 2 has a lift back up to cup 0.
const small_loop = Layout { outlets: [[1, 2], [3, 4], [0, 4]] }

fn run_to_rest(edit machine: Machine) -> List<Place> {
  var tipped = List<Place>()
  while not machine.is_at_rest() { tipped.append(machine.step().map(tip => tip.cup)) }
  tipped
}

fn all_marbles(machine: Machine) -> List<Marble> {
  machine.cups.flat_map(cup => cup.marbles)
    + machine.trips.map(trip => trip.marble)
    + machine.rack.queue.map(spare => spare.marble)
    + machine.screw.filter_map(pocket => pocket)
}

test "one more marble tips the full cups, and what reaches the floor joins the rack" {
  var machine = Machine(small_loop, [1, 1, 1])
  spares = machine.rack.queue.size
  expect machine.drop(0).size == 1
  expect run_to_rest(edit machine).sorted() == [0, 1, 2]
  expect machine.cups.map(cup => cup.marbles.size) == [1, 0, 0]
  expect machine.rack.queue.size == spares + 2
}

test "a handful lands together, and all that it tips is one cascade" {
  var machine = Machine(Layout { outlets: [[1, 2], [3, 4], [3, 4]] }, [0, 0, 0]), tips = List<Tip>()
  expect machine.drop(0, handful: 7).map(trip => (trip.to, trip.end)) == List.filled(7, (0, 14))
  while not machine.is_at_rest() { tips.append(machine.step()) }
  expect machine.tally.tips == [3, 1, 1] and tips.all(tip => tip.cascade == 1)
  expect machine.cups.map(cup => cup.marbles.size) == [1, 1, 1]
}

test "a handful has only the marbles that the rack has" {
  var machine = Machine(small_loop, [3949, 0, 0])
  expect machine.drop(1, handful: each(3, 4, 20)).size == 3 and machine.rack.queue.is_empty()
  expect machine.drop(1, handful: 5).is_empty() and machine.tally.load == [3949, 3, 0]
}

test "a marble that reached the floor rides the screw back up" {
  var machine = Machine(Layout { outlets: [[1]] }, [1])
  marble = machine.cups[0].marbles[0]
  var is_back = false
  while not is_back and machine.now < 10_000 {
    machine.step()
    machine.turn_screw(0)
    is_back = machine.trips.any(trip => trip.marble == marble and trip.from == :screw)
  }

  expect is_back
}

test "when two cascades meet, the tip belongs to the one whose marble landed last" {
  var machine = Machine(Layout { outlets: [[2], [2], [3, 4]] }, [0, 0, 0]), tips = List<Tip>()
  for cup in [0, 1] {
    machine.drop(cup)
    for _ in 0..5 { tips.append(machine.step()) }
  }

  while not machine.is_at_rest() { tips.append(machine.step()) }
  expect tips.map(tip => (tip.cup, tip.cascade)) == [(0, 1), (1, 2), (2, 2)]
}

test "a stranded cup holds everything still until it has a way down again" {
  var machine = Machine(small_loop, [2, 0, 0])
  machine.redraw(Layout { outlets: [[1, 2], [1], [0, 4]] })
  expect machine.stranded == [false, true, false]
  expect machine.step().is_empty() and machine.drop(0).is_empty()
  machine.redraw(small_loop)
  expect machine.step().map(tip => tip.cup) == [0]
}

test "a wall that asks for too many marbles gets only those that there are" {
  var machine = Machine(small_loop, [3000, 3000, 5])
  expect machine.cups.map(cup => cup.marbles.size) == [3000, 952, 0]
  expect machine.drop(2).is_empty()
}

test "emptying takes what's in the chosen cups, and a marble that's on its way still lands" {
  var machine = Machine(small_loop, [1, 1, 1])
  machine.drop(0)
  spares = machine.rack.queue.size
  machine.empty([0, 2, 0])
  expect run_to_rest(edit machine).is_empty() and machine.rack.queue.size == spares + 2
  expect machine.cups.map(cup => cup.marbles.size) == [1, 1, 0]
}

type SmallCup = Int where 0 <= it < 3

type Move =
  | wait(u8)
  | turn(SmallCup)
  | drop(SmallCup, Handful)
  | link(SmallCup, SmallCup)
  | cut(SmallCup)
  | empty(SmallCup)

test "no marble is ever lost or doubled" (moves: List<Move>) {
  var machine = Machine(small_loop, [1, 1, 1]), layout = small_loop
  for move in moves {
    match move {
      :wait(ticks) => for _ in 0..ticks { machine.step() }
      :turn(cup) => machine.turn_screw(cup)
      :drop(cup, handful) => machine.drop(cup, handful: handful)
      :link(from, to) => layout.outlets[from].push(to)
      :cut(cup) => _ = layout.outlets[cup].pop()
      :empty(cup) => machine.empty([cup])
    }

    machine.redraw(layout)
  }

  expect all_marbles(machine).sorted() == List.filled_by(4000, marble => marble)
}
