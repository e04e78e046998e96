// Where two routes cross or merge, and how near that a road user has to be to count as close.
import ./grid { Tile }
import ./junction { Line, Route }

// One route's way up to the place where it meets another. Each number is a step of that route.
pub data Approach { line: Line, meets_at: Int }

// `own` is the approach of the route that was asked about, and `other` is that of the one it meets.
pub data Meeting { tile: Tile, own: Approach, other: Approach }

// From one entry of a roundabout to the next.
const quarter_turn = 2 * junction.ring_radius

// Returns the first place where `own` runs into `other`. Routes that start in the same lane don't
// meet, because one just follows the other.
pub fn between(own: Route, other: Route) -> Meeting? {
  claim (result is not none)
    == (own.tiles[0] != other.tiles[0] and own.tiles.any(tile => other.tiles.has(tile)))
  claim if result is some(found) {
    own.tiles[found.own.meets_at] == found.tile and other.tiles[found.other.meets_at] == found.tile
  }

  claim if result is some(found) {
    own.tiles[..found.own.meets_at].all(tile => not other.tiles.has(tile))
  }

  // Each is judged at the last line that they cross on the way there.
  claim if result is some(found) {
    found.own.line == own.lines.last_where(line => line.step <= found.own.meets_at)
      and found.other.line == other.lines.last_where(line => line.step <= found.other.meets_at)
  }

  if own.tiles[0] == other.tiles[0] { return none }
  for step, tile in own.tiles {
    if other.tiles.find(tile) is some(other_step) {
      return Meeting { tile, own: approach(own, step), other: approach(other, other_step) }
    }
  }

  none
}

// Whether the two go on together from where they meet. If they don't, they only cross.
pub fn joins(own: Route, other: Route) -> Bool {
  between(own, other) is some(place)
    and own.tiles[place.own.meets_at + 1] == other.tiles[place.other.meets_at + 1]
}

fn approach(route: Route, meets_at: Int) -> Approach {
  line =
    route.lines.last_where(line => line.step <= meets_at) else panic("no line guards a meeting")
  Approach { line, meets_at }
}

// How many tiles before this line are dotted, to show that whoever is on them is close.
pub fn dotted_tiles(line: Line, is_on_foot: Bool) -> Int {
  if line.control is :ring_entry | :zebra_road { return 0 }
  if is_on_foot { 2 } else { 4 }
}

// Whether the meeting is at someone else's entry to a roundabout.
pub fn Approach.is_on_ring(self) -> Bool {
  @line.control is :ring_entry and @meets_at > @line.step + 1
}

// The first step that's close enough to be affected.
pub fn Approach.close_from(self, is_on_foot: Bool) -> Int {
  if @is_on_ring() {
    @meets_at - quarter_turn
  } else {
    @line.step - dotted_tiles(@line, is_on_foot)
  }
}

// The step on which a road user stops if the meeting place isn't clear.
pub fn Approach.stops_at(self) -> Int {
  if @is_on_ring() { @meets_at - 2 } else { @line.step - 1 }
}
