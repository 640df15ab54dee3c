// Where the lamps are, and how they're wired.
//
// The runway is 1,800 m long and 45 m wide. Its lamps stand in seven rows. Two circuits feed each
// row, and take its lamps in turn, so that losing one circuit leaves every other lamp lit.
must not panic

// The landing direction: runway 09 or runway 27.
pub table Direction | label: Str {
  eastbound         | "09"
  westbound         | "27"
}

// Each threshold also marks the end of the runway for the other direction, so both always serve.
pub table Row | lamps: Size | only_for: Direction? {
  approach09  | 30          | :eastbound
  threshold09 | 12          | none
  north       | 31          | none
  center      | 59          | none
  south       | 31          | none
  threshold27 | 12          | none
  approach27  | 30          | :westbound
}

// The one row that a landing in this direction doesn't need. Only claims use it.
pub spec fn far_approach(direction: Direction) -> Row {
  if direction is :eastbound { :approach27 } else { :approach09 }
}

pub fn Row.serves(self, direction: Direction) -> Bool {
  claim result == (self != far_approach(direction))

  @only_for is none or @only_for == direction
}

// One of the two power supplies. Each feeds one circuit of every row.
pub type Supply = a | b

pub data Circuit { row: Row, supply: Supply }

pub fn all_circuits() -> List<Circuit> {
  claim every circuit: Circuit { result.has(circuit) }

  Row.all.flat_map(row => Supply.all.map(supply => Circuit { row, supply }))
}

// Whether these circuits light the approaches at opposite ends.
pub fn Circuit.opposes(self, other: Circuit) -> Bool {
  @row.only_for is some(mine) and other.row.only_for is some(theirs) and mine != theirs
}

// A row's lamps are numbered from 1, from west to east, or in a threshold from south to north.
pub data Lamp { row: Row, number: Int } where 1 <= number <= row.lamps

pub fn Row.all_lamps(self) -> List<Lamp> {
  List.filled_by(@lamps, index => Lamp { row: self, number: index + 1 })
}

pub fn Lamp.circuit(self) -> Circuit {
  Circuit { row: @row, supply: if @number % 2 == 1 { :a } else { :b } }
}

// In meters, east of the middle of threshold 09 and north of the centerline.
pub data Position { east: Int, north: Int }

pub fn Lamp.position(self) -> Position {
  index = @number - 1
  match @row {
    :approach09 => Position { east: 30 * index - 900, north: 0 }
    :threshold09 => Position { east: 0, north: 4 * index - 22 }
    :north => Position { east: 60 * index, north: 24 }
    :center => Position { east: 30 * index + 30, north: 0 }
    :south => Position { east: 60 * index, north: -24 }
    :threshold27 => Position { east: 1_800, north: 4 * index - 22 }
    :approach27 => Position { east: 30 * index + 1_830, north: 0 }
  }
}

// Each row is a straight line that's numbered in order. So lamps with consecutive numbers are
// neighbors on the ground, with none of the row's lamps between them.
pub proof fn numbers_follow_the_ground(first: Lamp, second: Lamp) {
  require first.row == second.row and first.number < second.number

  spec from = first.position()
  spec to = second.position()
  claim if first.row is :threshold09 | :threshold27 {
    from.east == to.east and from.north < to.north
  } else {
    from.north == to.north and from.east < to.east
  }
}
