// The map is a grid of square tiles, with (0, 0) in the middle and north at the top.

// How far the map reaches from its middle.
pub const reach_x = 12
pub const reach_y = 10

pub data Tile { x: Int, y: Int }

// The headings are in clockwise order.
pub table Heading | dx: Int | dy: Int | arrow: Char {
  north           | 0       | -1      | '↑'
  east            | 1       | 0       | '→'
  south           | 0       | 1       | '↓'
  west            | -1      | 0       | '←'
}

pub type Turn = left | ahead | right

pub table Heading.to_right(self) -> Heading {
  :north => :east
  :east  => :south
  :south => :west
  :west  => :north
}

pub fn Heading.opposite(self) -> Heading { @to_right().to_right() }

pub fn Heading.after(self, turn: Turn) -> Heading {
  match turn {
    :left => @opposite().to_right()
    :ahead => self
    :right => @to_right()
  }
}

pub fn Tile.is_on_map(self) -> Bool { @x.abs() <= reach_x and @y.abs() <= reach_y }

// Turns the map about its middle, until what faced north faces `heading`.
pub fn Tile.facing(self, heading: Heading) -> Tile {
  Tile { x: -@x * heading.dy - @y * heading.dx, y: @x * heading.dx - @y * heading.dy }
}

// Returns every tile on the straight runs that join these corners.
pub fn tiles_through(corners: [Tile]) -> List<Tile> {
  var here = corners[0], tiles: List<Tile> = [corners[0]]
  for corner in corners {
    while here != corner {
      here = Tile { x: here.x + (corner.x - here.x).sign(), y: here.y + (corner.y - here.y).sign() }
      tiles.push(here)
    }
  }

  tiles
}

expect Heading.north.after(:left) == :west and Heading.west.after(:right) == :north
expect Tile { x: -1, y: 5 }.facing(:north) == Tile { x: -1, y: 5 }
expect Tile { x: -1, y: 5 }.facing(:east) == Tile { x: -5, y: -1 }
expect tiles_through([Tile { x: 0, y: 2 }, Tile { x: 0, y: 0 }, Tile { x: 3, y: 0 }]).size == 6
