// What an account's number suggests, in the way that most clients number their accounts.
import ../books/category { Section }

pub table Suggestion | label: Str {
  assets             | "assets"
  liabilities        | "liabilities"
  equity             | "equity"
  income             | "income"
  expenses           | "expenses"
  income_or_expenses | "income or expenses"
}

pub table allows(suggestion: Suggestion, section: Section) -> Bool {
  :assets                          | :assets      => true
  :liabilities                     | :liabilities => true
  :equity                          | :equity      => true
  :income or :income_or_expenses   | :income      => true
  :expenses or :income_or_expenses | :expenses    => true
  _                                | _            => false
}

// Only a number that begins with four or more digits suggests anything.
pub fn suggested_by(number: Str) -> Suggestion? {
  if number.size < 4 or not number.bytes[..4].all(byte => byte.is_digit()) { return none }
  match number[0] {
    '1' => :assets
    '2' => :liabilities
    '3' => :equity
    '4' => :income
    '5' | '6' => :expenses
    '7'..='9' => :income_or_expenses
    else => none
  }
}
