// The junctions, and the routes through them. Traffic keeps left, and the main road runs east and
// west.
import ./grid { Heading, Tile, Turn }
import ./rules { Rule }
import ./signals { Phase }

pub table Junction | title: Str                    | short_title: Str | middle_x: Int {
  t_junction       | "T-junction"                  | "T-junction"     | 0
  zebra            | "Zebra crossing"              | "Zebra"          | -3
  crossroads       | "Crossroads"                  | "Crossroads"     | 0
  roundabout       | "Roundabout"                  | "Roundabout"     | 0
  cycle_lanes      | "Crossroads with cycle lanes" | "Cycle lanes"    | 0
  traffic_lights   | "Traffic lights"              | "Lights"         | 0
  pelican          | "Crossing with lights"        | "Crossing"       | 0
}

// Who a route is for.
pub type Way = road | cycle_lane | footpath

// What a road user meets at a line. On the main road, the edge of the junction is an `open` line.
pub type Control = open | give_way | signal(Phase) | ring_entry | zebra_road | zebra_kerb

// Moving onto this step of a route is going, and stopping on the step before is waiting.
pub data Line { step: Int, control: Control }

// A route begins at the edge of the map, and ends just beyond it. `heading` is the way it comes in.
pub data Route { way: Way, heading: Heading, turn: Turn, tiles: List<Tile>, lines: List<Line> }

// How far the ring of a roundabout is from its middle.
pub const ring_radius = 3

// How many tiles of road a crossing has, from kerb to kerb.
pub const road_width = 5

// Far enough to be off the map in any direction.
const far = 20

// A route goes on this far past the edge, so that the whole of a car leaves.
const overrun = 2

// The rules that can decide something here.
pub fn Junction.rules(self) -> List<Rule> {
  match self {
    :t_junction | :crossroads => [:give_way, :right_turn]
    :zebra => [:give_way, :right_turn, :zebra]
    :roundabout => [:roundabout]
    :cycle_lanes => [:give_way, :right_turn, :cycle_lane]
    :traffic_lights => [:right_turn, :lights]
    :pelican => [:lights]
  }
}

// Whether a road leaves the junction on this side.
pub table Junction.has_arm(self, side: Heading) -> Bool {
  _                     | :east or :west => true
  :pelican              | _              => false
  :t_junction or :zebra | :north         => false
  _                     | _              => true
}

// A crossing is two tiles wide, one for each way of walking. This is the western one.
pub table Junction.crossing_x(self) -> Int? {
  :zebra   => 5
  :pelican => 0
  else     => none
}

pub fn Junction.routes(self) -> List<Route> {
  var routes = List<Route>()
  for heading in Heading.all {
    for turn in Turn.all {
      if @has_arm(heading.opposite()) and @has_arm(heading.after(turn)) {
        routes.push(@driving_route(:road, heading, turn))
      }
    }
  }

  if self is :cycle_lanes {
    for heading in [Heading.east, :west] {
      routes.push(@driving_route(:cycle_lane, heading, :ahead))
    }
  }

  if @crossing_x() is some(x) {
    routes.push(@walking_route(x, :north))
    routes.push(@walking_route(x + 1, :south))
  }

  routes
}

pub fn Route.exit(self) -> Heading { @heading.after(@turn) }

pub fn is_between_kerbs(tile: Tile) -> Bool { tile.y.abs() <= road_width / 2 }

fn Junction.driving_route(self, way: Way, heading: Heading, turn: Turn) -> Route {
  corners = if self is :roundabout { ring_corners(turn) } else { lane_corners(way, turn) }
  tiles = trimmed(grid.tiles_through(corners.map(((x, y)) => {
    turned = Tile { x, y }.facing(heading)
    Tile { ..turned, x: turned.x + @middle_x }
  })))

  var lines = List<Line>()
  if @entry_control(heading) is some(control) {
    radius = if self is :roundabout { ring_radius + 1 } else { 3 }
    step = first_step(tiles, tile => max((tile.x - @middle_x).abs(), tile.y.abs()) <= radius)
    lines.push(Line { step, control })
  }

  if @crossing_x() is some(x) and tiles.any(tile => tile.x == x) {
    step = first_step(tiles, tile => x - 1 <= tile.x <= x + 2)
    lines.push(Line { step, control: if self is :zebra { :zebra_road } else { :signal(:main) } })
  }

  Route { way, heading, turn, tiles, lines: lines.sorted_by(line => line.step) }
}

fn Junction.walking_route(self, x: Int, heading: Heading) -> Route {
  ends = [Tile { x, y: -far * heading.dy }, Tile { x, y: far * heading.dy }]
  tiles = trimmed(grid.tiles_through(ends))
  control: Control = if self is :zebra { :zebra_kerb } else { :signal(:cross) }
  kerb = Line { step: first_step(tiles, is_between_kerbs), control }
  Route { way: :footpath, heading, turn: :ahead, tiles, lines: [kerb] }
}

table Junction.entry_control(self, heading: Heading) -> Control? {
  :pelican        | _              => none
  :roundabout     | _              => :ring_entry
  :traffic_lights | :east or :west => :signal(:main)
  :traffic_lights | _              => :signal(:cross)
  _               | :east or :west => :open
  _               | _              => :give_way
}

// These corners, and the ring's, are for a route that comes in heading north.
fn lane_corners(way: Way, turn: Turn) -> List<(Int, Int)> {
  x = if way is :cycle_lane { -2 } else { -1 }
  match turn {
    :left => [(x, far), (x, 1), (-far, 1)]
    :ahead => [(x, far), (x, -far)]
    :right => [(x, far), (x, -1), (far, -1)]
  }
}

fn ring_corners(turn: Turn) -> List<(Int, Int)> {
  r = ring_radius
  match turn {
    :left => [(-1, far), (-1, r), (-r, r), (-r, 1), (-far, 1)]
    :ahead => [(-1, far), (-1, r), (-r, r), (-r, -r), (-1, -r), (-1, -far)]
    :right => [(-1, far), (-1, r), (-r, r), (-r, -r), (r, -r), (r, -1), (far, -1)]
  }
}

fn trimmed(tiles: [Tile]) -> List<Tile> {
  last = tiles.find_last_where(tile => tile.is_on_map()) else panic("a route misses the map")
  copy tiles[first_step(tiles, tile => tile.is_on_map())..last + 1 + overrun]
}

fn first_step(tiles: [Tile], is_wanted: fn(Tile) -> Bool) -> Int {
  tiles.find_where(is_wanted) else panic("a route doesn't go where it should")
}
