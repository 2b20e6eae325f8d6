import random
import ./accountant { accounts_of, confirm_signs, draw_client, paste_and_answer }

test "a drawn sheet is read as just its accounts, each with its line and its balance" (seed: u32) {
  var rng = random.new(seed)
  client = draw_client(edit rng)
  var intake = paste_and_answer(client)
  confirm_signs(edit intake, client)

  accounts = accounts_of(intake)
  expect accounts.map(account => account.line) == client.written.lines
  expect accounts.map(account => (account.id.title(), account.balance.units))
    == client.accounts.map(held => (client.title(held), held.cents))
}

test "the signs are guessed right if a sheet balances, and is mostly on its usual sides" (
  seed: u32,
) {
  var rng = random.new(seed)
  client = draw_client(edit rng)
  balances = client.accounts.map(held => held.cents)
  if balances.sum() != 0 or client.accounts.any(held => client.leaves_unsaid(held)) { return }

  // The page may take "Opening balance" for a debit, so it doesn't count as usual.
  usual = client.accounts.count(held => held.cents * held.kind.sign > 0 and held.kind != :capital)
  if usual * 2 <= balances.count(cents => cents != 0) { return }

  expect accounts_of(paste_and_answer(client)).map(account => account.balance.units) == balances
}
