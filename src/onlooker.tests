// Reads the screen as a player without color would. It's told where to look, but it must not call
// the code that draws or judges.
import ./grid { Tile }
import ./junction { Line, Route }

// The characters on the map, a row at a time.
pub type Glance { rows: List<List<Char>> }

// On an 80 by 24 screen, the map is at the left, below the heading.
pub fn Glance.of_screen(screen: Str) -> Glance { Glance.of_rows(screen.lines()[1..]) }

pub fn Glance.of_map(map: Str) -> Glance { Glance.of_rows(map.lines()) }

fn Glance.of_rows(rows: [Str]) -> Glance {
  Glance { rows: rows.map(row => row.pad_end(80).char_list()) }
}

// The two characters on a tile, or none if it's off the map.
pub fn Glance.at(self, tile: Tile) -> Text? {
  if tile.x.abs() > 12 or tile.y.abs() > 10 { return none }
  (row, column) = (@rows[tile.y + 10], 2 * (tile.x + 12))
  "{row[column]}{row[column + 1]}"
}

pub fn Glance.shows(self, tiles: [Tile], mark: Str) -> Bool {
  tiles.any(tile => @at(tile) is some(text) and text.contains(mark))
}

// The steps of the route that a label of two characters is drawn on.
pub fn Glance.steps_under(self, route: Route, label: Str) -> List<Int> {
  var steps = List<Int>()
  for step, tile in route.tiles {
    here = @at(tile) else continue
    before = @at(Tile { ..tile, x: tile.x - 1 }) else "  "
    after = @at(Tile { ..tile, x: tile.x + 1 }) else "  "
    if "{before.char_list()[1]}{here}{after.char_list()[0]}".contains(label) { steps.push(step) }
  }

  steps
}

// The words on the signs to the left of a lane, just before its line.
pub fn Glance.signs_for(self, route: Route, line: Line) -> List<Text> {
  (tile, heading) = (route.tiles[line.step], route.heading)
  far = Tile {
    x: tile.x + 5 * (heading.dy - heading.dx),
    y: tile.y - 5 * (heading.dx + heading.dy),
  }

  var verge = ""
  for y in min(tile.y, far.y)..=max(tile.y, far.y) {
    for x in min(tile.x, far.x)..=max(tile.x, far.x) { verge.add(@at(Tile { x, y }) else "") }
    verge.add("\n")
  }

  words: List<Text> = ["GIVE WAY", "STOP", "GO", "WAIT", "WALK"]
  words.filter(word => verge.contains(word))
}
