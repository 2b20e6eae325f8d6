// The rules that claim accounts, and what they do with them.
import json { Json }
import ../books/account { AccountId, Words, has_phrase }
import ../books/category { Category, CategoryId, Successors }
import ../books/chart { Chart }
import ../books/money { Money }
import ./numbering { Suggestion, allows, suggested_by }
import ./split { Split }

// Where an account's balance goes. With `when_negative`, a balance that's on the wrong side for the
// split's first category goes there whole, as an overdrawn bank account goes to the liabilities.
pub data Treatment { split: Split, when_negative: CategoryId? = none }
pub Treatment is Json

pub fn Treatment.all_to(category: CategoryId) -> Treatment {
  Treatment { split: Split.all_to(category) }
}

pub fn Treatment.following(self, successors: Successors) -> Treatment {
  claim result.split == @split.following(successors)
  claim match @when_negative {
    some(category) => result.when_negative == category.following(successors)
    none => result.when_negative is none
  }

  Treatment {
    split: @split.following(successors),
    when_negative: @when_negative.map(category => category.following(successors)),
  }
}

// Every category that this names, in a share or for negative balances, is one of the chart's.
pub fn Treatment.is_charted(self, chart: Chart) -> Bool {
  claim result
    == ((every share in @split.shares { chart.has(share.category) })
      and (if @when_negative is some(category) { chart.has(category) }))

  if @when_negative is some(category) and not chart.has(category) { return false }
  @split.shares.all(share => chart.has(share.category))
}

// Each category that this names, once.
pub fn Treatment.categories(self) -> List<CategoryId> {
  var named = @split.shares.map(share => share.category)
  if @when_negative is some(category) and not named.has(category) { named.push(category) }
  named
}

// Reads as in "Marketing, which is missing from the chart".
pub fn Treatment.name_missing(self, chart: Chart) -> Text {
  names = @categories().filter(id => not chart.has(id)).map(id => chart.name_of(id))
  "{names.join(" and ")}, which {if names.size == 1 { "is" } else { "are" }} missing from the chart"
}

pub fn Treatment.first(self, chart: Chart) -> read Category? {
  chart.get(@split.shares[0].category)
}

// The category that takes this balance because it's negative, if any.
pub fn Treatment.moved_to(self, balance: Money, chart: Chart) -> CategoryId? {
  spec is_negative = chart.get(@split.shares[0].category) is some(first)
    and if first.side == :debit { balance < 0 } else { balance > 0 }

  claim if is_negative { result == @when_negative } else { result is none }

  if @first(chart) is some(first) and first.is_negative(balance) { @when_negative } else { none }
}

pub fn Treatment.split_for(self, balance: Money, chart: Chart) -> Split {
  claim match @moved_to(balance, chart) {
    some(category) => result.shares.size == 1 and result.shares[0].category == category
    none => result == @split
  }

  if @moved_to(balance, chart) is some(category) { Split.all_to(category) } else { @split }
}

// Where this balance would go. If a category is missing it goes nowhere, so all are named.
pub fn Treatment.describe_for(self, balance: Money, chart: Chart) -> Text {
  if @is_charted(chart) { return @split_for(balance, chart).describe(chart) }
  negatives = @when_negative else return @split.describe(chart)
  "{@split.describe(chart)}, or {chart.marked_name_of(negatives)} when negative"
}

// A range includes both of its ends, and any one of the keywords is enough.
pub type Pattern = range(first: Int, last: Int) | keywords(List<Text>)
pub Pattern is Json

// What rules look at. It's worked out once for an account, and not again for each rule.
pub data Subject { number: Int?, suggestion: Suggestion?, words: Words }

// With the check off, no number suggests anything.
pub fn Subject.of(id: AccountId, checks_numbers: Bool = true) -> Subject {
  // Ranges go by the number alone, and keywords by the name alone, whether the check is on or off.
  claim result.number == id.range_number() and result.words == Words.of(id.name)
  claim result.suggestion == if checks_numbers { suggested_by(id.number) } else { none }

  Subject {
    number: id.range_number(),
    suggestion: if checks_numbers { suggested_by(id.number) } else { none },
    words: Words.of(id.name),
  }
}

pub fn Pattern.matches(self, subject: Subject) -> Bool {
  claim if self is :range(first, last) {
    match subject.number {
      some(number) => result != (number < first or number > last)
      none => not result
    }
  }

  claim if self is :keywords(keywords) {
    result == any keyword in keywords { has_phrase(subject.words, keyword) }
  }

  match self {
    :range(first, last) => subject.number is some(number) and first <= number <= last
    :keywords(keywords) => subject.words.mention_any(keywords)
  }
}

pub fn Pattern.describe(self) -> Text {
  match self {
    :range(first, last) if first == last => "number {first}"
    :range(first, last) => "numbers {first}–{last}"
    :keywords(keywords) => keywords.map(keyword => "“{keyword}”").join(", ")
  }
}

// Rank 1 is the strongest.
pub const weakest_rank = 5
pub type Rank = Int where 1 <= it <= weakest_rank

pub data Rule { key id: Int, pattern: Pattern, rank: Rank, treatment: Treatment }
pub Rule is Json

// What a rule goes against in an account, or that it names a category that the chart lacks.
pub type Objection = number(Suggestion) | balance | missing

pub table against(objection: Objection) -> Str {
  :number(_) => "Against its number"
  :balance   => "Against its balance"
  :missing   => "Names a missing category"
}

// Words are weak evidence, so they give way to a number, or to a balance on the wrong side. Equity
// is often on either side, and rank 1 is for rules that know better.
pub fn Rule.objection(self, suggestion: Suggestion?, balance: Money, chart: Chart) -> Objection? {
  claim (result == :missing) == not @treatment.is_charted(chart)

  if not @treatment.is_charted(chart) { return :missing }
  if @pattern is not :keywords(_) or @rank == 1 { return none }
  first = @treatment.first(chart) else panic("it's charted")
  section = first.section
  if suggestion is some(suggested) and not allows(suggested, section) { return :number(suggested) }
  stays_negative = first.is_negative(balance) and @treatment.when_negative is none
  if stays_negative and section != :equity { :balance } else { none }
}

// Names the rule for a trail, with just the keywords that this account has.
pub fn Rule.cite(self, id: AccountId) -> Text {
  words = Words.of(id.name)
  found: Pattern = match @pattern {
    :keywords(keywords) => :keywords(keywords.filter(keyword => words.mention(keyword)))
    :range(first, last) => :range(first, last)
  }

  "Rule {@id}: {found.describe()}"
}
