// The colors, and small helpers for drawing with them.
//
// Every cell gets a background, so the picture is the same on a light terminal. Solid things are
// drawn in reverse video, so they still stand out where color is turned off.
import extra/tui { Color, Frame, Style }

pub const night: Color = :numbered(233)
pub const chalk: Color = :numbered(254)
pub const steel: Color = :numbered(247)
pub const faint: Color = :numbered(241)
pub const gold: Color = :numbered(221)
pub const lamp: Color = :numbered(230)
pub const brick: Color = :numbered(95)
pub const aqua: Color = :numbered(51)
pub const green: Color = :numbered(78)
pub const red: Color = :numbered(203)

pub fn ink(color: Color, background: Color = night) -> Style { Style { color, background } }

pub fn bold(color: Color, background: Color = night) -> Style {
  Style { color, background, bold: true }
}

// Dark text on a block of this color.
pub fn solid(color: Color) -> Style { Style { color, background: night, reverse: true } }

pub data Area { left: Int, top: Int, width: Size, height: Size }

pub fn Area.right(self) -> Int { @left + @width }

pub fn Area.bottom_row(self) -> Int { @top + @height - 1 }

pub fn Area.middle_row(self) -> Int { @top + (@height - 1) / 2 }

pub fn fill(edit frame: Frame, area: Area, style: Style) {
  blank = " ".repeat(area.width)
  for row in area.top..=area.bottom_row() { frame.put(area.left, row, blank, style) }
}

pub fn fill_row(edit frame: Frame, row: Int, style: Style) {
  fill(edit frame, Area { left: 0, top: row, width: frame.columns, height: 1 }, style)
}

pub fn put_centered(edit frame: Frame, row: Int, text: Str, style: Style) {
  frame.put((frame.columns - text.char_count()) / 2, row, text, style)
}

// A card in the middle of the screen, with a title above its lines and a prompt below them.
pub fn put_card(edit frame: Frame, title: Str, accent: Color, lines: [Text], prompt: Str) {
  (width, height) = (74, lines.size + 4)
  card = Area { left: (frame.columns - width) / 2, top: (frame.rows - height) / 2, width, height }
  fill(edit frame, card, solid(accent))
  fill(
    edit frame,
    Area { left: card.left + 1, top: card.top + 1, width: width - 2, height: height - 2 },
    ink(chalk),
  )
  put_centered(edit frame, card.top, title, solid(accent))
  for i, line in lines { frame.put(card.left + 2, card.top + 2 + i, line, ink(chalk)) }
  put_centered(edit frame, card.bottom_row(), prompt, solid(accent))
}
