// A chapter of two pages for scenes about corrections, and its proof:
//
//     sheet 1, line 1   ------------------#A        line 6    ------------------#B
//              line 2   PLANTS                      line 7    ROOTS
//              line 3   GREEN LEAVES MAKE           line 8    STEMS
//              line 4   FOOD FROM LIGHT AND         line 9    BUDS
//              line 5   WATER              sheet 2, line 1    SEEDS
import ./layout { Format }
import ./school { passage, School }

pub fn first_page() -> List<Text> {
  [
    passage("plants", "⠏⠇⠁⠝⠞⠎"),
    passage(
      "green leaves make food from light and water",
      "⠛⠗⠑⠑⠝ ⠇⠑⠁⠧⠑⠎ ⠍⠁⠅⠑ ⠋⠕⠕⠙ ⠋⠗⠕⠍ ⠇⠊⠛⠓⠞ ⠁⠝⠙ ⠺⠁⠞⠑⠗",
    ),
  ]
}

pub fn second_page() -> List<Text> {
  [
    passage("roots", "⠗⠕⠕⠞⠎"),
    passage("stems", "⠎⠞⠑⠍⠎"),
    passage("buds", "⠃⠥⠙⠎"),
    passage("seeds", "⠎⠑⠑⠙⠎"),
  ]
}

// Each page is then at revision 1, and the chapter at revision 2.
pub fn open() -> School { open_with(first_page(), second_page()) }

pub fn open_with(first: [Text], second: [Text]) -> School {
  school = School.open_in_format([(1, 2)], Format { cells_per_line: 20, lines_per_sheet: 10 })
  expect school.submit(1, first).status() == 200
  expect school.submit(2, second).status() == 200
  school
}
