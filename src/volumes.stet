// Divides a run of print pages among volumes.
import ./layout { Format }
import ./page_range { PageRange }
import ./specs/files { sheets_for, whole_sheets }

pub data Volume { pages: PageRange, sheets: Int }

// How many lines a print page takes. A chapter's first page also has the whole chapter's.
pub data Extent { lines: Size, chapter_lines: Size? }

// Takes the lines of each page of one chapter.
pub fn extents_of(lines: [Size]) -> List<Extent> {
  List.filled_by(lines.size, at => Extent {
    lines: lines[at],
    chapter_lines: if at == 0 { lines.sum() } else { none },
  })
}

// Whether the volumes run from `first` to `last`, each beginning where the one before it ends.
pub spec fn run_through(volumes: [Volume], first: Int, last: Int) -> Bool {
  volumes.size > 0
    and volumes[0].pages.first == first
    and volumes[volumes.size - 1].pages.last == last
    and every at in 1..volumes.size { volumes[at].pages.first - 1 == volumes[at - 1].pages.last }
}

pub spec fn lines_used(extents: [Extent], format: Format) -> Int {
  claim result >= 0

  extent = extents.last() else return 0
  earlier = lines_used(extents[..extents.size - 1], format)
  extent.lines + if extent.chapter_lines is none { earlier } else { whole_sheets(earlier, format) }
}

// No page is longer than a volume, or than its chapter.
pub spec fn can_be_divided(extents: [Extent], format: Format) -> Bool {
  every extent in extents {
    extent.lines <= format.text_lines_per_volume()
      and extent.lines <= (extent.chapter_lines else extent.lines)
  }
}

// Whether the volume has just the sheets that its pages take, and no more than a volume may.
// `extents` begins at print page `first`.
pub spec fn Volume.fits(self, first: Int, extents: [Extent], format: Format) -> Bool {
  first <= @pages.first
    and @pages.last - first < extents.size
    and @sheets
      == sheets_for(lines_used(extents[@pages.first - first..=@pages.last - first], format), format)
    and @sheets <= format.sheets_per_volume
}

// A chapter begins on a new sheet, and in a new volume unless all of it fits in this one. One
// that's longer than a volume is split between print pages.
pub fn divide(pages: PageRange, extents: [Extent], format: Format) -> List<Volume> {
  require extents.size == pages.size()
  claim run_through(result, pages.first, pages.last)
  claim if can_be_divided(extents, format) {
    every volume in result { volume.fits(pages.first, extents, format) }
  }

  per_sheet = format.text_lines_per_sheet()
  var volumes = List<Volume>(), first = pages.first, used = 0
  for at, extent in extents {
    invariant if volumes.is_empty() {
      first == pages.first
    } else {
      run_through(volumes, pages.first, first - 1)
    }

    invariant first == pages.first or first < pages.first + at
    invariant first >= pages.first and used == lines_used(extents[first - pages.first..at], format)
    invariant if can_be_divided(extents, format) {
      used <= format.text_lines_per_volume()
        and every volume in volumes { volume.fits(pages.first, extents, format) }
    }

    proof rounding_up_fits(used, format)

    if extent.chapter_lines is not none { used = used.round_up(per_sheet) }
    needed = extent.chapter_lines else extent.lines
    if at > 0 and used + needed > format.text_lines_per_volume() {
      number = pages.first + at
      volumes.push(Volume {
        pages: PageRange { first, last: number - 1 },
        sheets: used.ceil_div(per_sheet),
      })

      first = number
      used = 0
    }

    used += extent.lines
  }

  proof rounding_up_fits(used, format)
  volumes.push(Volume {
    pages: PageRange { first, last: pages.last },
    sheets: used.ceil_div(per_sheet),
  })

  volumes
}

pub proof fn each_page_once(volumes: [Volume], first: Int, last: Int, page: Int) {
  require run_through(volumes, first, last)
  claim first <= last
  claim volumes.count(volume => volume.pages.first <= page <= volume.pages.last)
    == if first <= page <= last { 1 } else { 0 }

  if volumes.size > 1 {
    each_page_once(volumes[..volumes.size - 1], first, volumes[volumes.size - 2].pages.last, page)
  }
}

proof fn rounding_up_fits(lines: Int, format: Format) {
  claim sheets_for(whole_sheets(lines, format), format) == sheets_for(lines, format)
  claim if lines <= format.text_lines_per_volume() {
    sheets_for(lines, format) <= format.sheets_per_volume
      and whole_sheets(lines, format) <= format.text_lines_per_volume()
  }
}
