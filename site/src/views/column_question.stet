// Asks which columns hold the balances, when the sheet has more than one set of amounts.
