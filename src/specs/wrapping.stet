// The rows that a transcriber's lines are wrapped into, as claims describe them, and why wrapping
// loses nothing.
import ../braille { blank, Cell, dotted }
import ../layout { LineWidth }

pub spec fn all_rows_of(lines: [List<Cell>], width: LineWidth) -> [List<Cell>] {
  lines.flat_map(line => rows_of(without_trailing(line), width))
}

pub spec fn rows_of(line: [Cell], width: LineWidth) -> [List<Cell>] {
  decreases line.size

  if line.size <= width { return [line] }
  end = line[..=width].find_last_where(cell => cell == blank) else width
  [without_trailing(line[..end])] + rows_of(without_leading(line[end..]), width)
}

spec fn without_leading(cells: [Cell]) -> [Cell] {
  cells[(cells.find_where(cell => cell != blank) else cells.size)..]
}

pub spec fn without_trailing(cells: [Cell]) -> [Cell] {
  cells[..(cells.find_last_where(cell => cell != blank) else -1) + 1]
}

// The rows have the same dotted cells in the same order, and none runs off the sheet.
pub proof fn wrapping_loses_nothing(lines: [List<Cell>], width: LineWidth) {
  claim all_rows_of(lines, width).flat_map(row => dotted(row))
    == lines.flat_map(line => dotted(line))
  claim every row in all_rows_of(lines, width) { row.size <= width }

  if lines.last() is some(line) {
    wrapping_loses_nothing(lines[..lines.size - 1], width)
    trimming_loses_nothing(line)
    rows_lose_nothing(without_trailing(line), width)
  }
}

proof fn rows_lose_nothing(line: [Cell], width: LineWidth) {
  decreases line.size
  claim rows_of(line, width).flat_map(row => dotted(row)) == dotted(line)
  claim every row in rows_of(line, width) { row.size <= width }

  if line.size > width {
    end = line[..=width].find_last_where(cell => cell == blank) else width
    trimming_loses_nothing(line[..end])
    trimming_loses_nothing(line[end..])
    rows_lose_nothing(without_leading(line[end..]), width)
    filter_join(line[..end], line[end..], cell => cell != blank)
  }
}

proof fn trimming_loses_nothing(cells: [Cell]) {
  claim dotted(without_leading(cells)) == dotted(cells)
  claim dotted(without_trailing(cells)) == dotted(cells)
}
