// What each column of a client's sheet holds.
import json { Json }
import ./amounts { DecimalMark }
import ./rows { Separator }

pub table Role | label: Str       | is_amount: Bool {
  number       | "Account number" | false
  name         | "Account name"   | false
  debit        | "Debit"          | true
  credit       | "Credit"         | true
  balance      | "Balance"        | true
  mark         | "Dr/Cr mark"     | false
  kind         | "Account type"   | false
  ignored      | "Not used"       | false
}

pub Role is Json

pub data Layout { separator: Separator, decimal: DecimalMark, roles: List<Role> }
pub Layout is Json

pub fn Layout.role(self, column: Int) -> Role { @roles.get(column) else :ignored }

pub fn Layout.has_two_columns(self) -> Bool { @roles.has(:debit) or @roles.has(:credit) }

// Where the balances are.
pub type Balances = column(Size) | pair(debit: Size, credit: Size)
pub Balances is Json

pub fn Balances.roles(self) -> List<(Size, Role)> {
  match self {
    :column(index) => [(index, :balance)]
    :pair(debit, credit) => [(debit, :debit), (credit, :credit)]
  }
}

pub fn Balances.columns(self) -> List<Size> { @roles().map(((index, _)) => index) }

// This is none for half a pair.
pub fn Layout.balances(self) -> Balances? {
  if not @has_two_columns() { return :column(try @roles.find(:balance)) }
  :pair(try @roles.find(:debit), try @roles.find(:credit))
}

// Gives a column a role, and takes away any other column's that can't stand beside it.
pub fn Layout.assign(edit self, column: Size, role: Role) {
  while @roles.size <= column { @roles.push(:ignored) }
  for edit other in @roles {
    if clashes(role, other) { other = :ignored }
  }

  @roles[column] = role
}

// A name may be spread over several columns. A balance is in one column or two, and never both.
fn clashes(a: Role, b: Role) -> Bool {
  match (a, b) {
    (:name, :name) => false
    (:balance | :mark, :debit | :credit) | (:debit | :credit, :balance | :mark) => true
    else => a == b
  }
}
