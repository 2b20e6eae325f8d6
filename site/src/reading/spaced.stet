// Cells that only single spaces part, as in "1000 Petty cash 250.00 Dr". A name has spaces too, so
// the amounts are taken off the end, and the rest is the name.
import ./amounts { is_formula_error, read_mark, stands_for_amount }

// The amount that some words end in, with any mark. It starts at the word `start`. A lone word is a
// name, whatever it looks like.
data Ending { amount: Text, has_mark: Bool, start: Int }

fn Ending.of(words: [Str]) -> Ending? {
  match words {
    [.., amount, mark] if read_mark(mark) is not none and stands_for_amount(amount) => Ending {
      amount: "{amount} {mark}",
      has_mark: true,
      start: words.size - 2,
    }
    [_, .., amount] if stands_for_amount(amount) => Ending {
      amount,
      has_mark: false,
      start: words.size - 1,
    }
    else => none
  }
}

pub fn cells(line: Str) -> List<Text> {
  words = line.words().list()
  name_size = match Ending.of(words) {
    some(last) if last.has_mark => return [words[..last.start].join(" "), last.amount]
    some(last) => start_of_amounts(words[..last.start])
    none => words.size
  }

  // A comma before the amount means that commas are the separator.
  name = words[..name_size].join(" ")
  if name.ends_with(",") { return [line] }
  [name] + words[name_size..].map(word => Text(word))
}

// Only the last amount may be bare digits, since a name can end in them: "Visa 4417 80.00". The
// first word is always the name's.
fn start_of_amounts(before_last: [Str]) -> Int {
  var start = before_last.size
  while start > 1 and is_unmistakable_amount(before_last[start - 1]) { start -= 1 }
  start
}

fn is_unmistakable_amount(word: Str) -> Bool {
  is_formula_error(word) or ((word.has('.') or word.has(',')) and stands_for_amount(word))
}

// The amount that follows a name's first word and ends it, with any mark.
pub fn amount_in_name(name: Str) -> Text? {
  ending = try Ending.of(name.words().list())
  if ending.start > 0 { ending.amount } else { none }
}
