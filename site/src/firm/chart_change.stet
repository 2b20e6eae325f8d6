// One change to the chart, which takes every mapping along with it.
import ../books/account { AccountId }
import ../books/category { Category, Successors }
import ../books/chart { Chart }
import ../intake { Intake }
import ../mapping/rule_book { RuleBook }
import ./usage { usages }

// `categories` is the whole of the new chart. `answers` are for categories that aren't in it.
pub data ChartChange { categories: List<Category>, answers: Successors = Map() }

pub fn ChartChange.apply(self, edit chart: Chart, edit intake: Intake, edit firm_book: RuleBook?) {
  // Mappings follow the answers, and the signs stay as they were confirmed.
  claim intake.book == (old intake).book.following(@answers)
  claim (intake.source, intake.convention, intake.sides, intake.checks_numbers)
    == old (intake.source, intake.convention, intake.sides, intake.checks_numbers)
  claim every id: AccountId {
    intake.by_hand.get(id) == (old intake).by_hand.get(id).map(it => it.following(@answers))
  }

  claim firm_book == (old firm_book).map(book => book.following(@answers))

  chart.change(@categories, answers: @answers)
  intake.follow(@answers)
  firm_book = firm_book.map(book => book.following(@answers))

  named = usages(chart, intake, firm_book)
  chart.forget_missing(id => named.has(id))
}
