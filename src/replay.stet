// The slow replay of a verdict: the two paths are drawn, and then the two road users move along
// them.
import extra/tui { Color, Style }
import ./grid { Tile }
import ./junction { Route }
import ./meeting { Approach }
import ./picture { Picture }
import ./round { Pair, Round, Verdict }
import ./scene { User }
import ./scenery
import ./sprites

// The replay covers this many of the scene's ticks on each side of the deciding moment.
const reach = 15

// It has a frame for each tick of the clock, and shows each of the scene's ticks this many times.
const slowdown = 3

const tracing_frames = 15
const pause_frames = 20

// What one frame shows. `traced` is how many tiles of each path have been drawn.
pub data Shot { tick: Int, traced: Int, is_deciding: Bool }

// The replay goes round and round until the player has seen enough.
pub fn shot(current: Round, verdict: Verdict, frame: Int) -> Shot {
  moment = current.moment_of(verdict.pair)

  // After a wrong call, running on past the present could give away a violation that's to come.
  end = if verdict.finding is :violation(_) {
    moment + reach
  } else {
    min(moment + reach, current.now)
  }

  var ticks = List.filled(tracing_frames, moment - reach)
  for tick in moment - reach..=end {
    ticks.grow_by(if tick == moment or tick == end { pause_frames } else { slowdown }, tick)
  }

  tick = ticks[frame % ticks.size]
  Shot { tick, traced: 3 * (frame + 1), is_deciding: tick == moment }
}

// Everyone else is left out, so that the paths are easy to follow.
pub fn draw(current: Round, verdict: Verdict, shown: Shot) -> Picture {
  pair = verdict.pair
  (accused, other) = (current.scene.users[pair.accused], current.scene.users[pair.other])
  var drawn = scenery.draw(current.scene.junction, shown.tick)
  met = meeting.between(accused.route, other.route)
  if met is some(place) {
    dot_quarter_turn(edit drawn, accused, place.own)
    dot_quarter_turn(edit drawn, other, place.other)
  }

  own_path = path_of(accused.route, shown.traced, single_line)
  other_path = path_of(other.route, shown.traced, double_line)
  draw_path(edit drawn, own_path, sprites.color_of(pair.accused))
  draw_path(edit drawn, other_path, sprites.color_of(pair.other))
  if meeting.joins(accused.route, other.route) {
    draw_shared(edit drawn, own_path, other_path, pair)
  }

  if met is some(place) and shown.traced > max(place.own.meets_at, place.other.meets_at) {
    drawn.write(picture.cell_of(place.tile), crossing_mark, crossing_style)
  }

  sprites.draw(edit drawn, accused, pair.accused, shown.tick)
  sprites.draw(edit drawn, other, pair.other, shown.tick)
  drawn
}

pub const crossing_mark = "><"
pub const crossing_style = Style { color: :numbered(231), background: :numbered(160), bold: true }

// Across, down, and then the corners that join: east and south, west and south, east and north, and
// west and north.
type LineGlyphs = [Str; 6]

const single_line: LineGlyphs = ["──", "│", "╭─", "╮", "╰─", "╯"]
const double_line: LineGlyphs = ["══", "║", "╔═", "╗", "╚═", "╝"]

fn dot_quarter_turn(edit drawn: Picture, user: User, approach: Approach) {
  if approach.is_on_ring() {
    scenery.draw_dots(edit drawn, user.route, user.close_from(approach), approach.meets_at)
  }
}

// The glyph for each tile that has been traced.
fn path_of(route: Route, traced: Int, glyphs: LineGlyphs) -> Map<Tile, Text> {
  var path = Map<Tile, Text>()
  for step, tile in route.tiles.first_items(traced) {
    if not tile.is_on_map() { break }
    ends = [route.tiles[max(step - 1, 0)], route.tiles[step + 1]]
    path[tile] = glyphs[glyph_index(tile, ends)]
  }

  path
}

fn draw_path(edit drawn: Picture, path: Map<Tile, Text>, color: Color) {
  for tile, glyph in path {
    // The dots stay in sight, since they're part of the explanation.
    shown = if drawn.has_glyph(tile, '·') { "{glyph.char_list()[0]}·" } else { "{glyph}" }
    drawn.write(picture.cell_of(tile), shown, Style { color, bold: true })
  }
}

// Where the two paths are on one tile, each has one of its two cells.
fn draw_shared(edit drawn: Picture, own: Map<Tile, Text>, other: Map<Tile, Text>, pair: Pair) {
  for tile, own_glyph in own {
    other_glyph = other.get(tile) else continue
    (column, row) = picture.cell_of(tile)
    for (at, glyph, id) in [
      (column, own_glyph, pair.accused),
      (column + 1, other_glyph, pair.other),
    ] {
      style = Style { color: sprites.color_of(id), bold: true }
      drawn.write((at, row), "{glyph.char_list()[0]}", style)
    }
  }
}

fn glyph_index(tile: Tile, ends: [Tile]) -> Int {
  if ends.all(end => end.y == tile.y) { return 0 }
  if ends.all(end => end.x == tile.x) { return 1 }
  goes_west = ends.any(end => end.x < tile.x)
  goes_north = ends.any(end => end.y < tile.y)
  2 + (if goes_west { 1 } else { 0 }) + (if goes_north { 2 } else { 0 })
}
