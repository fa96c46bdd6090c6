// Print pages, by the numbers that are printed on them.
import json { Json }

pub type PageNumber = Int where 1 <= it <= 2_000

pub data PageRange { first: PageNumber, last: PageNumber }
  where first <= last, "must not end before it begins"

pub PageRange is Json

pub fn PageRange.has(self, page: Int) -> Bool { @first <= page <= @last }

pub fn PageRange.size(self) -> Int { @last - @first + 1 }
