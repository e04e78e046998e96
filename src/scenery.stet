// Draws a junction with nobody in it. All that matters has a shape or a word as well as a color.
import extra/tui { Color, Style }
import ./grid { Heading, Tile, reach_x, reach_y }
import ./junction { Junction, Line, Route }
import ./meeting
import ./picture { Picture }
import ./signals { Light }

const grass: Color = :numbered(22)
const leaves: Color = :numbered(70)
const paving: Color = :numbered(241)
const asphalt: Color = :numbered(235)
const close_asphalt: Color = :numbered(238)
const cycle_paint: Color = :numbered(23)
const paint: Color = :numbered(255)
const worn_paint: Color = :numbered(246)

const house_corners: List<(Int, Int)> = [(-11, -9), (-7, -8), (-2, -7), (8, -9), (-11, 7), (8, 7)]

pub fn draw(place: Junction, tick: Int) -> Picture {
  var drawn = Picture.new()
  for y in -reach_y..=reach_y {
    for x in -reach_x..=reach_x {
      (text, color, background) = ground(place, Tile { x, y })
      drawn.write(picture.cell_of(Tile { x, y }), text, Style { color, background })
    }
  }

  for corner in house_corners { draw_house(edit drawn, place, corner) }
  if place is :roundabout { draw_ring_arrows(edit drawn) }

  // Each lane has a route that goes ahead or left, and routes that share a lane share its markings.
  for route in place.routes().filter(route => route.turn != :right) {
    for line in route.lines {
      dotted = meeting.dotted_tiles(line, route.way is :footpath)
      draw_dots(edit drawn, route, line.step - dotted, line.step)
      draw_line(edit drawn, route, line, tick)
    }
  }

  drawn
}

fn ground(place: Junction, tile: Tile) -> (Str, Color, Color) {
  if is_road(place, tile) { return road_surface(place, tile) }
  if is_pavement(place, tile) or is_on_crossing(place, tile) {
    return ("░░", :numbered(244), paving)
  }

  has_tree = (tile.x * tile.x * 5 + tile.x * tile.y * 3 + tile.y * tile.y * 7).floor_mod(17) == 3
  (if has_tree { "♣ " } else { "  " }, leaves, grass)
}

// A house is three tiles wide and two high, and is only built on grass.
fn draw_house(edit drawn: Picture, place: Junction, corner: (Int, Int)) {
  (x, y) = corner
  if [x, x + 1, x + 2].any(each => ground(place, Tile { x: each, y }).2 != grass) { return }
  drawn.mark(Tile { x, y }, "▄████▄", :numbered(94))
  drawn.write(picture.cell_of(Tile { x, y: y + 1 }), " ▪ ▪▐ ", Style {
    color: :numbered(58),
    background: :numbered(101),
  })
}

fn is_road(place: Junction, tile: Tile) -> Bool {
  (across, along) = ((tile.x - place.middle_x).abs(), tile.y.abs())
  if place is :roundabout and max(across, along) <= junction.ring_radius + 1 {
    return max(across, along) >= 2 and across + along < 8
  }

  along <= 2 or (across <= 2 and place.has_arm(if tile.y < 0 { :north } else { :south }))
}

fn is_pavement(place: Junction, tile: Tile) -> Bool {
  [-1, 0, 1].any(dx => [-1, 0, 1].any(dy => is_road(place, Tile {
    x: tile.x + dx,
    y: tile.y + dy,
  })))
}

fn is_on_crossing(place: Junction, tile: Tile) -> Bool {
  place.crossing_x() is some(x) and x <= tile.x <= x + 1
}

fn road_surface(place: Junction, tile: Tile) -> (Str, Color, Color) {
  (across, along) = ((tile.x - place.middle_x).abs(), tile.y.abs())
  if is_on_crossing(place, tile) {
    if place is :zebra { return ("▬▬", paint, asphalt) }
    return (if tile.x == place.crossing_x() { "┊ " } else { " ┊" }, paint, asphalt)
  }

  if place is :cycle_lanes and along == 2 { return ("┄┄", :numbered(37), cycle_paint) }

  // The main road's center line runs right through, to show that it's the main road.
  open_reach = match place {
    :roundabout => 4
    :traffic_lights => 2
    else => -1
  }

  if along == 0 and across > open_reach { return ("─ ", worn_paint, asphalt) }
  if across == 0 and along > max(open_reach, 2) { return ("╎ ", worn_paint, asphalt) }
  ("  ", paint, asphalt)
}

fn draw_ring_arrows(edit drawn: Picture) {
  for side in Heading.all {
    tile = Tile { x: side.dx * junction.ring_radius, y: side.dy * junction.ring_radius }
    drawn.write(picture.cell_of(tile), ring_arrow(side), Style {
      color: :numbered(231),
      bold: true,
    })
  }
}

table ring_arrow(side: Heading) -> Str {
  :north => "»»"
  :east  => "vv"
  :south => "««"
  :west  => "^^"
}

// Dots the route's steps from `first`, up to but not including `end`.
pub fn draw_dots(edit drawn: Picture, route: Route, first: Int, end: Int) {
  background = if route.way is :cycle_lane { cycle_paint } else { close_asphalt }
  for tile in route.tiles[first..end] {
    drawn.write(picture.cell_of(tile), "··", Style {
      color: :numbered(229),
      background,
      bold: true,
    })
  }
}

fn draw_line(edit drawn: Picture, route: Route, line: Line, tick: Int) {
  tile = route.tiles[line.step]
  is_upright = route.heading.dx != 0
  match line.control {
    :zebra_kerb => {}

    // Main-road traffic waits here to turn. Nobody turns from a cycle lane.
    :open => if route.way is :road {
      drawn.mark(tile, if route.heading is :east { "¦ " } else { " ¦" }, paint)
    }
    :zebra_road => drawn.mark(tile, "┆ ", paint)
    :give_way | :ring_entry => {
      drawn.mark(tile, if is_upright { "┇┇" } else { "==" }, paint)
      draw_sign(edit drawn, route, tile, "GIVE WAY", :numbered(160), :numbered(255))
    }
    :signal(phase) => {
      (word, color) = lamp(phase.light(tick), route.way is :footpath)
      drawn.mark(tile, if is_upright { "┃┃" } else { "━━" }, color)
      draw_sign(edit drawn, route, tile, word, :numbered(16), color)
    }
  }
}

table lamp(light: Light, is_for_walkers: Bool) -> (Str, Color) {
  :green | true  => (" WALK ", :numbered(46))
  _      | true  => (" WAIT ", :numbered(203))
  :green | false => ("  GO  ", :numbered(46))
  :amber | false => (" STOP ", :numbered(214))
  :red   | false => (" STOP ", :numbered(203))
}

// A sign stands by the left of the lane that it's for, just before the line.
fn draw_sign(edit drawn: Picture, route: Route, line: Tile, text: Str, ink: Color, board: Color) {
  offset = if route.way is :footpath { Tile { x: -1, y: 4 } } else { Tile { x: -2, y: 2 } }
  turned = offset.facing(route.heading)
  (column, row) = picture.cell_of(Tile { x: line.x + turned.x, y: line.y + turned.y })
  start = if turned.x < 0 { column + 2 - text.size } else { column }
  drawn.write((start, row), text, Style { color: ink, background: board, bold: true })
}
