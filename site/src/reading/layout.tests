test "a role is taken from the column that had it, and a balance replaces debit and credit" {
  var layout = Layout { separator: :tab, decimal: :point, roles: [:number, :name, :debit, :credit] }
  layout.assign(3, :debit)
  expect layout.roles == [:number, :name, :ignored, :debit]
  layout.assign(4, :balance)
  layout.assign(0, :name)
  expect layout.roles == [:name, :name, :ignored, :ignored, :balance]
}

test "the balances are in one column or one pair, with no amounts beside them" {
  layout = Layout { separator: :tab, decimal: :point, roles: [:name, :credit, :debit] }
  expect layout.balances() == :pair(2, 1)
  expect Layout { ..layout, roles: [:name, :debit] }.balances() is none
  expect Layout { ..layout, roles: layout.roles + [each(Role.debit, :balance)] }.balances() is none
}
