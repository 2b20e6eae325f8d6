import test_tabs { open_tab }

with test_tabs

test "what's been entered outlasts a reload" {
  tab = open_tab("/")
  tab.type("Client's name", "Acme")
  tab.type("Trial balance", "Cash,5\nSales,-5")
  tab.reload()
  expect tab.value("Client's name") == "Acme"
  expect tab.value("Trial balance") == "Cash,5\nSales,-5"
}
