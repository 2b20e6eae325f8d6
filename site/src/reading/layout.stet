// What each column of a client's sheet holds.
import json { Json }
import ./amounts { DecimalMark }
import ./rows { Separator }

pub table Role | label: Str       | is_amount: Bool {
  number       | "Account number" | false
  name         | "Account name"   | false
  debit        | "Debit"          | true
  credit       | "Credit"         | true
  balance      | "Balance"        | true
  mark         | "Dr/Cr mark"     | false
  kind         | "Account type"   | false
  ignored      | "Not used"       | false
}

pub Role is Json

pub data Layout { separator: Separator, decimal: DecimalMark, roles: List<Role> }
pub Layout is Json

pub fn Layout.role(self, column: Int) -> Role {
  claim if 0 <= column < @roles.size { result == @roles[column] } else { result == :ignored }

  @roles.get(column) else :ignored
}

pub fn Layout.has_two_columns(self) -> Bool { @roles.has(:debit) or @roles.has(:credit) }

// Where the balances are.
pub type Balances = column(Size) | pair(debit: Size, credit: Size)
pub Balances is Json

pub fn Balances.roles(self) -> List<(Size, Role)> {
  match self {
    :column(index) => [(index, :balance)]
    :pair(debit, credit) => [(debit, :debit), (credit, :credit)]
  }
}

fn Balances.includes(self, column: Size) -> Bool {
  match self {
    :column(index) => column == index
    :pair(debit, credit) => column == debit or column == credit
  }
}

pub fn Balances.columns(self) -> List<Size> { @roles().map(((index, _)) => index) }

// The layout takes amounts from these columns, each for its own side, and from no others.
pub spec fn reads_just(layout: Layout, balances: Balances) -> Bool {
  match balances {
    :column(index) => layout.role(index) == :balance
      and every i, role in layout.roles { not role.is_amount or i == index }
    :pair(debit, credit) => layout.role(debit) == :debit
      and layout.role(credit) == :credit
      and every i, role in layout.roles { not role.is_amount or i == debit or i == credit }
  }
}

// This is none for half a pair, and for amounts in any further column.
pub fn Layout.balances(self) -> Balances? {
  claim every balances: Balances { (result == balances) == reads_just(self, balances) }

  found: Balances = if @has_two_columns() {
    :pair(try @roles.find(:debit), try @roles.find(:credit))
  } else {
    :column(try @roles.find(:balance))
  }

  for column, role in @roles {
    if role.is_amount and not found.includes(column) { return none }
  }

  found
}

// Gives a column a role, and takes away any other column's that can't stand beside it.
pub fn Layout.assign(edit self, column: Size, role: Role) {
  while @roles.size <= column { @roles.push(:ignored) }
  for edit other in @roles {
    if clashes(role, other) { other = :ignored }
  }

  @roles[column] = role
}

// A name may be spread over several columns. A balance is in one column or two, and never both.
fn clashes(a: Role, b: Role) -> Bool {
  match (a, b) {
    (:name, :name) => false
    (:balance | :mark, :debit | :credit) | (:debit | :credit, :balance | :mark) => true
    else => a == b
  }
}
