// Draws a client's accounts at random. Balances are plain Ints of cents, with a credit negative.
import random { Rng }

// `words` is the name as keywords see it. `sign` is 1 if the account is usually a debit.
pub table Kind | number: Int | name: Str                  | words: Str                 | sign: Int {
  bank         | 1000        | "Main bank"                | "main bank"                | 1
  petty_cash   | 1050        | "Café cash"                | "cafe cash"                | 1
  stock        | 1300        | "Pipes 3\" & <rods>"       | "pipes 3 rods"             | 1
  depreciation | 1590        | "Accumulated depreciation" | "accumulated depreciation" | -1
  card         | 2100        | "Visa 4417 payable"        | "visa 4417 payable"        | -1
  tax          | 2200        | "Sales taxes payable"      | "sales taxes payable"      | -1
  loan         | 2700        | "Smith, Jones bank loan"   | "smith jones bank loan"    | -1
  capital      | 3000        | "Opening balance"          | "opening balance"          | -1
  draws        | 3100        | "Owner's draws"            | "owners draws"             | 1
  sales        | 4000        | "Sales"                    | "sales"                    | -1
  rents        | 4999        | "Rents earned"             | "rents earned"             | -1
  flour        | 5000        | "Cost of sales"            | "cost of sales"            | 1
  rent         | 6100        | "RENT/rates"               | "rent rates"               | 1
  repairs      | 6300        | "Current repairs"          | "current repairs"          | 1
  fees         | 7100        | "Bank fees"                | "bank fees"                | 1
}

// `last_year` is a balance that must never reach an export.
pub data Held { kind: Kind, cents: Int, last_year: Int }

pub fn pick<T: Copy>(edit rng: Rng, items: [T]) -> T { items[rng.below(items.size)] }

// Some amounts are whole, and could pass for a year or an account's number.
fn draw_size(edit rng: Rng) -> Int {
  match rng.below(8) {
    0 => rng.between(1, 99)
    1 => rng.between(2020, 2030) * 100
    2 => rng.between(1, 9999) * 100
    3 => rng.between(1, 5_000_000_000_000)
    else => rng.between(1, 9_999_999)
  }
}

// An account may be there twice, be empty, or be on its unusual side. Half of the clients balance.
pub fn draw_accounts(edit rng: Rng) -> List<Held> {
  var accounts = List<Held>()
  share_kept = pick(edit rng, [0.0, 0.3, 1.0, 1.0])
  for kind in Kind.all {
    if not rng.chance(share_kept) { continue }
    for _ in 0..pick(edit rng, [0, 0, 0, 1, 1, 1, 1, 2]) {
      is_contra = kind is :depreciation | :draws
      turn = if is_contra { 1 } else { pick(edit rng, [1, 1, 1, 1, 1, 1, -1, 0]) }
      cents = draw_size(edit rng) * kind.sign * turn
      accounts.push(Held { kind, cents, last_year: draw_size(edit rng) * kind.sign })
    }
  }

  accounts.push(Held { kind: :sales, cents: -draw_size(edit rng), last_year: -100_00 })
  error = pick(edit rng, [0, 0, 0, 1, -1, 270_00])
  cents = error - accounts.sum(held => held.cents)
  accounts.insert(0, Held { kind: :bank, cents, last_year: 100_00 })
  accounts
}

// Writes cents as in "1,234.50", with these marks.
pub fn digits(cents: Int, grouping: Str = "", point: Str = ".") -> Text {
  whole = (cents.abs() / 100).with_commas().replace(",", grouping)
  "{whole}{point}{(cents.abs() % 100).zero_pad(2)}"
}
