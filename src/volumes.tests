// A volume has three sheets, each with nine lines of text.
const small = Format { lines_per_sheet: 10, sheets_per_volume: 3 }

// Takes the lines of each page of each chapter, and gives each volume's first page, last page and
// sheets.
fn divided(chapters: List<List<Size>>) -> List<(Int, Int, Int)> {
  extents = chapters.flat_map(lines => extents_of(lines))
  divide(PageRange { first: 1, last: extents.size }, extents, small)
    .map(volume => (Int(volume.pages.first), Int(volume.pages.last), volume.sheets))
}

test "short chapters share a volume, each on a new sheet" {
  expect divided([[1], [1], [9], [1]]) == [(1, 3, 3), (4, 4, 1)]
}

test "a chapter that would straddle two volumes begins a new one" {
  expect divided([[10], [5, 5]]) == [(1, 1, 2), (2, 3, 2)]
}

test "a long chapter is split between print pages" {
  expect divided([[20, 7, 1, 27], [1]]) == [(1, 2, 3), (3, 3, 1), (4, 4, 3), (5, 5, 1)]
}
