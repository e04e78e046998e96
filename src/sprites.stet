// Draws road users. Each carries its letter, and each vehicle an arrow to the side it will leave
// by.
import extra/tui { Color, Run, Style }
import ./junction { Route }
import ./picture { Picture }
import ./scene { Scene, User }

const colors: List<u8> = [81, 210, 120, 219, 231, 147, 51, 180]
const ink: Color = :numbered(16)
const indicator = Style { color: :numbered(220), background: ink, bold: true, reverse: true }

pub fn color_of(id: Int) -> Color { :numbered(colors[id % colors.size]) }

// The colors are pale, so off the map they need their own dark background.
pub fn name_style(id: Int) -> Style { Style { color: color_of(id), background: ink, bold: true } }

// A key to the shapes, a line at a time.
pub fn legend() -> List<List<Run>> {
  car = name_style(0)
  roof = Run { text: "X→", style: Style { ..car, reverse: true } }
  [
    [Run { text: "█", style: car }, roof, Run { text: "►", style: car }, Run { text: " car" }],
    [Run { text: "ooY→", style: name_style(1) }, Run { text: " cyclist" }],
    [Run { text: "☻Z", style: name_style(2) }, Run { text: "   pedestrian" }],
    [Run { text: "↑", style: indicator }, Run { text: "    turning, to leave there" }],
  ]
}

pub fn draw_all(edit drawn: Picture, played: Scene, tick: Int) {
  for id, user in played.users { draw(edit drawn, user, id, tick) }
}

pub fn draw(edit drawn: Picture, user: User, id: Int, tick: Int) {
  if user.footprint(tick).is_empty() { return }
  step = user.step_at(tick)

  // Vehicles are drawn half a tile at a time, which is a column across or half a row down.
  front = 2 * step - (if tick < user.arrivals[step] + user.kind.pace / 2 { 1 } else { 0 })
  style = Style { color: color_of(id), bold: true }
  match user.kind {
    :pedestrian => {
      at = picture.cell_of(user.route.tiles[step])
      drawn.write(at, "☻{scene.letter(id)}", name_style(id))
    }
    :cyclist => {
      rider = if cell_at(user.route, front) is none { front + 1 } else { front }
      if cell_at(user.route, rider - 2) is some(at) { drawn.write(at, "oo", style) }
      draw_label(edit drawn, user, id, rider, style)
    }
    :car => {
      draw_body(edit drawn, user.route, front, style.color)
      roof = if cell_at(user.route, front - 1) is none { front } else { front - 1 }
      draw_label(edit drawn, user, id, roof, Style { ..style, background: ink, reverse: true })
    }
  }
}

fn draw_body(edit drawn: Picture, route: Route, front: Int, color: Color) {
  var body = Set<(Int, Int)>()
  for half_step in max(front - 2, 0)..=front {
    (column, half_row) = point_at(route, half_step)
    for (dx, dy) in [(0, 0), (1, 0), (0, 1), (1, 1)] { body.add((column + dx, half_row + dy)) }
  }

  for (column, half_row) in body { drawn.plot(column, half_row, color) }
  if cell_at(route, front) is some((column, row))
      and cell_at(route, front - 1) is some((behind, _))
      and behind != column {
    (at, nose) = if behind < column { (column + 1, "►") } else { (column, "◄") }
    drawn.write((at, row), nose, Style { color })
  }
}

fn draw_label(edit drawn: Picture, user: User, id: Int, half_step: Int, style: Style) {
  (column, row) = cell_at(user.route, half_step) else return
  is_turning = user.route.turn != :ahead and half_step < 2 * last_bend(user.route)
  drawn.write((column, row), "{scene.letter(id)}", style)
  drawn.write(
    (column + 1, row),
    "{user.route.exit().arrow}",
    if is_turning { indicator } else { style },
  )
}

fn last_bend(route: Route) -> Int {
  end = route.tiles[route.tiles.size - 1]
  before = route.tiles.find_last_where(tile => tile.x != end.x and tile.y != end.y)
  (before else panic("a turning route has no bend")) + 1
}

// The column and the half row of a point on a route.
fn point_at(route: Route, half_step: Int) -> (Int, Int) {
  (column, row) = picture.cell_of(route.tiles[half_step / 2])
  (next_column, next_row) = picture.cell_of(route.tiles[(half_step + 1) / 2])
  ((column + next_column) / 2, row + next_row)
}

// Returns none if the point is before the route's start, or between two rows, where no text can go.
fn cell_at(route: Route, half_step: Int) -> (Int, Int)? {
  if half_step < 0 { return none }
  (column, half_row) = point_at(route, half_step)
  if half_row % 2 == 0 { (column, half_row / 2) } else { none }
}
