// The map as terminal cells. A tile is two cells wide, so that it looks square. Unlike a frame, a
// picture lets a mark be drawn without knowing the color of the ground under it.
import extra/tui { Color, Frame, Style }
import ./grid { Tile, reach_x, reach_y }

pub const columns = 2 * (2 * reach_x + 1)
pub const rows = 2 * reach_y + 1

data Cell { glyph: Char = ' ', style: Style = Style {} }

pub type Picture { cells: List<Cell> }

pub fn Picture.new() -> Picture { Picture { cells: List.filled(columns * rows, Cell {}) } }

// The column and row of a tile's left cell.
pub fn cell_of(tile: Tile) -> (Int, Int) { (2 * (tile.x + reach_x), tile.y + reach_y) }

// Writes text from a cell rightward. If the style has no background, the old one stays.
pub fn Picture.write(edit self, at: (Int, Int), text: Str, style: Style) {
  for offset, glyph in text.char_list() {
    index = index_of(at.0 + offset, at.1) else continue
    edit cell = @cells[index]
    background = if style.background is :usual { cell.style.background } else { style.background }
    cell = Cell { glyph, style: Style { ..style, background } }
  }
}

pub fn Picture.mark(edit self, tile: Tile, text: Str, color: Color) {
  @write(cell_of(tile), text, Style { color })
}

pub fn Picture.has_glyph(self, tile: Tile, glyph: Char) -> Bool {
  (column, row) = cell_of(tile)
  index_of(column, row) is some(index) and @cells[index].glyph == glyph
}

// Colors the top or the bottom half of a cell.
pub fn Picture.plot(edit self, column: Int, half_row: Int, color: Color) {
  row = half_row.floor_div(2)
  cell = @cells[index_of(column, row) else return]
  half = if half_row.floor_mod(2) == 0 { '▀' } else { '▄' }
  is_joined = cell.style.color == color and cell.glyph is '▀' | '▄' | '█' and cell.glyph != half
  @write((column, row), if is_joined { "█" } else { "{half}" }, Style { color })
}

pub fn Picture.copy_to(self, edit frame: Frame, left: Int, top: Int) {
  for index, cell in @cells {
    frame.put(left + index % columns, top + index / columns, "{cell.glyph}", cell.style)
  }
}

pub fn Picture.text(self) -> Text {
  var frame = Frame.new((columns, rows))
  @copy_to(edit frame, 0, 0)
  frame.text()
}

fn index_of(column: Int, row: Int) -> Int? {
  if 0 <= column < columns and 0 <= row < rows { row * columns + column } else { none }
}

test "what falls off the map is cut off, and two halves make a whole cell" {
  var drawn = Picture.new()
  drawn.write((-1, 0), "abc", Style {})
  for (column, half_row) in [(2, 0), (2, 1), (3, 1), (4, -1)] { drawn.plot(column, half_row, :red) }
  expect drawn.text().trim() == "bc█▄"
}
