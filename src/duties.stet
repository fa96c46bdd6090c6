// What each person at the school is trusted to do.
import json { Json }
import unicode

// The lowest account role of those who manage people, symbol tables and books, and release volumes.
pub const coordinator_role = 1

pub type Subject = Text
  where not it.is_blank() and it.char_count() <= 100, "must have 1 to 100 characters"

// Someone who `proofreads` reads braille by touch.
pub data Duties { transcribes: Bool = false, proofreads: Bool = false, teaches: List<Subject> = [] }
pub Duties is Json

pub fn Duties.is_teacher_of(self, subject: Str) -> Bool {
  @teaches.any(taught => unicode.name_key(taught) == unicode.name_key(subject))
}
