// Where the lamps are, and how they're wired.
//
// The runway is 1,800 m long and 45 m wide. Its lamps stand in seven rows. Two circuits feed each
// row, and take its lamps in turn, so that losing one circuit leaves every other lamp lit.
must not panic

// The landing direction: runway 09 or runway 27.
pub table Direction | label: Str {
  eastbound         | "09"
  westbound         | "27"
}

// Each threshold also marks the end of the runway for the other direction, so both always serve.
pub table Row | lamps: Size | only_for: Direction? {
  approach09  | 30          | :eastbound
  threshold09 | 12          | none
  north       | 31          | none
  center      | 59          | none
  south       | 31          | none
  threshold27 | 12          | none
  approach27  | 30          | :westbound
}

pub fn Row.serves(self, direction: Direction) -> Bool {
  @only_for is none or @only_for == direction
}

// One of the two power supplies. Each feeds one circuit of every row.
pub type Supply = a | b

pub data Circuit { row: Row, supply: Supply }

pub fn all_circuits() -> List<Circuit> {
  Row.all.flat_map(row => Supply.all.map(supply => Circuit { row, supply }))
}

// Whether these circuits light the approaches at opposite ends.
pub fn Circuit.opposes(self, other: Circuit) -> Bool {
  @row.only_for is some(mine) and other.row.only_for is some(theirs) and mine != theirs
}
