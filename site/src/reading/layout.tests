test "a role is taken from the column that had it, and a balance replaces debit and credit" {
  var layout = Layout { separator: :tab, decimal: :point, roles: [:number, :name, :debit, :credit] }
  layout.assign(3, :debit)
  expect layout.roles == [:number, :name, :ignored, :debit]
  layout.assign(4, :balance)
  layout.assign(0, :name)
  expect layout.roles == [:name, :name, :ignored, :ignored, :balance]
}
