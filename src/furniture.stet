// What stands in the halls.
//
// So that nothing here can be taken for a guest, it uses none of their characters or colors.
import extra/tui { Color, Frame }
import ./building { Floor }
import ./paint { Area, ink }

const wood: Color = :numbered(95)
const stone: Color = :numbered(243)
const velvet: Color = :numbered(96)
const linen: Color = :numbered(60)
const water: Color = :numbered(67)

// `low` is the whole piece, for a floor that has one row. A floor with two leaves off `top`.
table Piece | color: Color | low: Str    | top: Str    | middle: Str | bottom: Str {
  desk      | wood         | "▐▓▓▓▓▓▌"   | " ┌┬┬┬┐ "   | "▂▂▂▂∩▂▂"   | "▐▓▓▓▓▓▌"
  pillar    | stone        | "▐▌"        | "▜▛"        | "▐▌"        | "▟▙"
  sofa      | velvet       | "▙▃▃▃▟"     | "     "     | " ▃▃▃ "     | "▙▅▅▅▟"
  dining    | stone        | "├┐╶─┰─╴┌┤" | "   ┌┴┐   " | "╷ ▂∪▂∪▂ ╷" | "├┐  ┃  ┌┤"
  buffet    | wood         | "┏━━━━━┓"   | " ≈   ≈ "   | "▂∩▂▂▂∩▂"   | "┃░░░░░┃"
  door      | wood         | " ▆ "       | "   "       | "▆▆▆"       | "███"
  bed       | linen        | "▅▃▂▂▂▃"    | "  ▒▒  "    | "▖     "    | "▙▆▅▅▅▖"
  pool      | water        | "▙≈≈≈≈≈▟"   | "  ~  ~ "   | " ~  ~  "   | "▙≈≈≈≈≈▟"
  piano     | stone        | "┰▀▀▀▀┰"    | "    ▂▃"    | "▂▃▅▆██"    | "┰▀▀▀▀┰"
  curtains  | velvet       | "▛░░░▜"     | "█▛▀▜█"     | "▛░░░▜"     | "▌░░░▐"
}

// These stand from right to left, and repeat in a wide hall. The bedroom floors alternate.
table pieces(floor: Floor) -> List<Piece> {
  building.lobby          => [:desk, :pillar, :sofa, :pillar, :sofa, :pillar]
  building.breakfast_room => [:dining, :buffet, :dining]
  building.roof_suite     => [:pool, :piano, :curtains]
  3 or 5 or 7 or 9        => [:bed, :door]
  else                    => [:door, :bed]
}

const gap = 3

// Furnishes an area from the right. The pieces never move, and one is left out unless all of its
// columns are in `free_from..free_to`.
pub fn draw(
  edit frame: Frame,
  area: Area,
  wall: Color,
  floor: Floor,
  free_from: Int,
  free_to: Int,
) {
  choices = pieces(floor)
  var right = area.right(), count = 0
  loop {
    piece = choices[count % choices.size]
    left = right - piece.low.char_count()
    if left < max(area.left, free_from) { return }
    if right <= free_to { draw_piece(edit frame, Area { ..area, left }, wall, piece) }
    right = left - gap
    count += 1
  }
}

fn draw_piece(edit frame: Frame, area: Area, wall: Color, piece: Piece) {
  style = ink(piece.color, wall)
  if area.height == 1 { return frame.put(area.left, area.top, piece.low, style) }
  for above, text in [piece.bottom, piece.middle, piece.top].first_items(area.height) {
    frame.put(area.left, area.bottom_row() - above, text, style)
  }
}
