// Made-up clients to try the page with. Each writes its credits in a different way.
import ../books/category { CategoryId }
import ../books/chart { Chart }
import ../intake { Intake }
import ../mapping/rule_book { RuleBook }
import ../mapping/rules { Treatment }
import ../mapping/split { Percent, Share, Split }

const bakery_text: Str = embed "bakery.tsv"
const studio_text: Str = embed "studio.csv"
const landscaper_text: Str = embed "landscaper.txt"

pub table Sample | client: Str             | summary: Str {
  bakery         | "Juniper Street Bakery" | "Two columns, an overdraft, and rent to split"
  studio         | "Nordlys Design Studio" | "Decimal commas, and it doesn't balance"
  landscaper     | "Okafor Landscaping"    | "A printed report that never says what's a credit"
}

pub fn Sample.text(self) -> Str {
  match self {
    :bakery => bakery_text
    :studio => studio_text
    :landscaper => landscaper_text
  }
}

pub fn Sample.book(self, chart: Chart) -> RuleBook {
  var book = RuleBook.standard()
  if self == :bakery {
    book.add(:range(6100, 6199), 1, two_ways(70, :cost_of_sales, :occupancy))
    book.add(:keywords(["loan"]), 1, two_ways(80, :long_term_debt, :short_term_debt))
  }

  book.following(chart.successors)
}

pub fn Sample.intake(self, chart: Chart) -> Intake {
  var intake = Intake(@book(chart), client: @client, text: @text())

  // The studio's sheet has the prior year beside its closing balances.
  if self == :studio { intake.choose(:column(2)) }
  intake
}

fn two_ways(percent: Percent, category: CategoryId, rest: CategoryId) -> Treatment {
  Treatment {
    split: Split {
      shares: [Share { category, percent }, Share { category: rest, percent: 100 - percent }],
    },
  }
}
