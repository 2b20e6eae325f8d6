// A guess at which side an account is on, from its type, number and name.
import ../books/account { AccountId, Words }
import ../books/money { Side }

const contra_assets: List<Text> = [
  "accumulated depreciation",
  "accumulated amortization",
  "accum",
  "allowance for",
]

const contra_credits: List<Text> = [
  "draw", "drawing", "distributions", "dividends paid", "sales return", "sales discount",
]

const owed_words: List<Text> = ["payable", "accrued", "unearned", "customer deposit"]
const debit_words: List<Text> = ["receivable", "prepaid", "expense", "cost", "paid"]

const credit_words: List<Text> = [
  "loan", "mortgage", "credit card", "creditor", "capital", "equity", "common stock", "retained",
  "sales", "revenue", "income", "earned",
]

// The side of an account that offsets others, such as accumulated depreciation.
pub fn contra_side(id: AccountId) -> Side? {
  words = Words.of(id.name)
  if words.mention_any(contra_assets) { return :credit }
  if words.mention_any(contra_credits) { :debit } else { none }
}

// The side for a type of account, such as "Current liability".
pub fn side_of_kind(kind: Str) -> Side? {
  words = Words.of(kind)
  if words.mention_any(["asset", "expense", "cost", "bank", "receivable", "overhead"]) {
    return :debit
  }

  credit_kinds: List<Text> = [
    "liability", "liabilities", "equity", "income", "revenue", "payable", "credit card",
  ]
  if words.mention_any(credit_kinds) { :credit } else { none }
}

// Most charts number liabilities from 2, equity from 3 and income from 4.
pub fn usual_side(id: AccountId, kind: Str) -> Side {
  if contra_side(id) is some(side) { return side }
  if side_of_kind(kind) is some(side) { return side }
  if id.number.get(0) is some('1') { return :debit }
  if id.number.get(0) is some('2'..='4') { return :credit }

  words = Words.of(id.name)
  if words.mention_any(owed_words) { return :credit }
  if words.mention_any(credit_words) and not words.mention_any(debit_words) {
    :credit
  } else {
    :debit
  }
}
