import ../mapping/placement { place_all }
import ../mapping/statement { Statement }
import ../reading/helpers { choice_of, sheet_of }
import ../reading/signs { try_conventions }

// Takes every guess as it comes, and returns the convention, the imbalance and who's left waiting.
fn outcome(sample: Sample) -> List<Text> {
  intake = sample.intake(Chart.standard())
  sheet = sheet_of(intake)
  expect sheet.doubtful_lines().is_empty()
  expect choice_of(intake) != :open

  best = try_conventions(sheet.entries(), intake.source.layout().has_two_columns(), Map())[0]
  accounts = best.convention.accounts(sheet.entries(), Map())
  statement =
    Statement.of(place_all(accounts, intake.book.rules, Map(), Chart.standard()), Chart.standard())
  ["{best.convention.name} {best.totals.difference()}"]
    + statement.waiting.map(it => it.account.id.name)
}

expect outcome(:bakery) == ["columns 0.00", "Equipment repairs", "Van insurance", "Ask Maria"]
expect outcome(:studio) == ["negative_credits -270.00"]

// The scrap metal is income, which its name and number don't show. So it's out by twice 640.
expect outcome(:landscaper) == ["natural 1280.00", "Scrap metal sold"]
