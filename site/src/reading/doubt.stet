// Why a line needs the accountant's eye, and what they can say about it.
import json { Json }

pub type Doubt =
  | unreadable(Text)
  | cut_amount
  | two_accounts
  | unclear_spacing
  | dated_title
  | stray_amount
  | above_header
  | more_headings
  | unnamed
  | name_elsewhere
  | wrong_total
  | numbered_total
  | subtotal
  | repeat(line: Int)

pub fn Doubt.explain(self) -> Text {
  match self {
    :unreadable(text) => "“{text}” can't be read as a debit or a credit, to the cent."
    :cut_amount => "Its amount may have been cut in two, where the thousands are marked."
    :two_accounts => "It may have two accounts side by side. Give each a line of its own."
    :unclear_spacing =>
      "Single spaces don't show which column its amount is in. Use tabs or commas."
    :dated_title => "It looks like a title, with a year or a page number for its amount."
    :stray_amount => "It has an amount outside the amount columns."
    :above_header => "It has an amount, but comes before the column headings."
    :more_headings => "It could be an account, or more headings."
    :unnamed => "It has an amount but no name, and isn't the sum of the lines above it."
    :name_elsewhere =>
      "It's the sum of the lines above it, but may have its name in another column."
    :wrong_total => "It's called a total, but isn't the sum of the lines above it."
    :numbered_total => "It's the sum of the lines above it, but has an account number."
    :subtotal => "It's the sum of the accounts just above it, so it may be a subtotal."
    :repeat(line) => "It has the same number, name and amounts as line {line}."
  }
}

// Whether the line's amount is clear enough for it to be counted as it stands.
pub fn Doubt.can_count(self) -> Bool { self is not :unreadable(_) | :stray_amount }

pub type Verdict = count | leave_out
pub Verdict is Json

// A verdict is filed under its line's text, so it follows a line that moves, and lapses if the line
// is edited. `repeat` counts the earlier lines that have the same text.
pub data LineId { text: Text, repeat: Int = 0 }
pub LineId is Json
