// What the user sees: finished lines, and below them the line that they're editing. extra/tui draws
// control characters as ?, so neither a statement nor a row of data can redraw a warning.

import colors
import extra/tui { Editor, Frame, InPlace, Run, Style }

pub table Tone | style: Style {
  plain        | Style {}
  note         | Style { color: :cyan }
  warning      | Style { color: :yellow, bold: true }
}

pub type Display {
  in_place: InPlace,
  pub readonly size: (Int, Int),
  unprinted: List<List<Run>> = [],
}

pub fn Display.new(size: (Int, Int), palette: colors.ColorSupport) -> Display {
  Display { in_place: InPlace.new(tui.Modes { palette }, size), size }
}

pub fn Display.resize(edit self, size: (Int, Int)) {
  @size = size
  @in_place.resize(size)
}

// The lines are shown at the next draw.
pub fn Display.print(edit self, text: Str, tone: Tone = :plain) {
  for line in text.split('\n') { @unprinted.push([Run { text: line, style: tone.style }]) }
}

// Prints a line that has been entered, as it looked while it was being edited.
pub fn Display.print_entry(edit self, label: Str, text: Str) {
  @print(label + text.replace("\n", "\n" + " ".repeat(tui.display_width(label))))
}

// Returns what to write to the terminal, to show the editor after a label.
pub fn Display.draw(edit self, label: Str, editor: read Editor? = none) -> Text {
  (columns, height) = @size
  indent = min(tui.display_width(label), max(columns - 4, 0))
  (rows, cursor) = match editor {
    some(shown) => shown.visible_rows(columns - indent, max(height - 1, 1))
    none => ([[]], (0, 0))
  }

  var frame = Frame.new((columns, rows.size))
  frame.put(0, 0, tui.truncate(label, indent), Style {})
  for at, row in rows { frame.put_row(indent, at, row) }
  frame.cursor = (indent + cursor.0, cursor.1)
  @in_place.draw(replace(edit @unprinted, []), frame)
}

// Returns what to write to print what's left, and leave the terminal as it was found.
pub fn Display.finish(edit self) -> Text { @draw("") + @in_place.restore() }
