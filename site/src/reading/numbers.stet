// Digits that read as an amount, but may be something else.

pub fn is_account_number(word: Str) -> Bool {
  word.bytes.count(byte => byte.is_digit()) * 2 > word.size
    and word.bytes.all(byte => byte is '0'..='9' | 'A'..='Z' | '-' | '.' | '/')
}

// A year can head a column or end a title.
pub fn is_year(cell: Str) -> Bool { cell.to_int() is some(year) and 1990 <= year <= 2099 }

pub fn is_day(word: Str) -> Bool { word.size <= 2 and word.to_int() is some(1..=31) }
