// Changes the chart under a drawn client, and follows each mapping by README.md's words alone.
import random { Rng }
import ../books/category { Category, CategoryId, Section, standard_categories }
import ../books/chart { Chart }
import ../books/money { Side }
import ../exports/spreadsheets
import ../exports/workpaper { workpaper }
import ../firm/chart_change { ChartChange }
import ../firm/chart_table { read_table }
import ../firm/firm_file { FirmFile }
import ../firm/succession { Succession }
import ../intake { Intake }
import ../mapping/rule_book { RuleBook }
import ../mapping/rules { Rule, Treatment }
import ../mapping/split { Share, Split }
import ../reading/helpers { sheet_of }
import ./accountant { Client, confirm_signs, draw_client, left_out_of, paste_and_answer }
import ./books { pick }
import ./exports { placements_of, report_of }
import ./mappings { names_only, winner }
import ./read_back { Expected, Mapping, decide_by_hand, draw_mappings }

// What the page holds.
data Actual { chart: Chart, intake: Intake, firm_book: RuleBook? }

fn Actual.change(edit self, change: ChartChange) {
  change.apply(edit @chart, edit @intake, edit @firm_book)
}

// What it should hold. `by_hand` has an entry for each account.
data Model {
  listed: List<Category>,
  rules: List<Rule>,
  standard: List<Rule>,
  by_hand: List<Treatment?>,
}

fn moved(treatment: Treatment, from: CategoryId, to: CategoryId) -> Treatment {
  renamed = treatment.split.shares.map(it => Share {
    ..it,
    category: if it.category == from { to } else { it.category },
  })

  shares = Set.of(renamed.map(it => it.category)).into_list().map(category => Share {
    category,
    percent: renamed.filter(it => it.category == category).sum(it => it.percent),
  })

  when_negative = if treatment.when_negative == from { some(to) } else { treatment.when_negative }
  Treatment { split: Split { shares }, when_negative }
}

fn Model.move(edit self, from: CategoryId, to: CategoryId) {
  for edit rule in @rules { rule.treatment = moved(rule.treatment, from, to) }
  for edit rule in @standard { rule.treatment = moved(rule.treatment, from, to) }
  @by_hand = @by_hand.map(decided => decided.map(it => moved(it, from, to)))
}

fn Model.in_order(self) -> List<Category> {
  Section.all.flat_map(section => @listed.filter(it => it.section == section))
}

// The categories that a mapping names, and the chart lacks.
fn Model.missing(self) -> List<CategoryId> {
  treatments = (@rules + @standard).map(it => it.treatment) + @by_hand.filter_map(it => it)
  named = treatments.flat_map(it => it.split.shares.map(share => share.category))
    + treatments.filter_map(it => it.when_negative)
  Set.of(named).into_list().filter(id => @listed.all(it => it.id != id))
}

// How each account is mapped, or none if it waits.
fn Model.mappings(self, client: Client, checks_numbers: Bool) -> List<Mapping?> {
  List.filled_by(client.accounts.size, i => {
    if @by_hand[i] is some(treatment) {
      if not names_only(@listed, treatment) { return none }
      return some(Mapping { treatment, rule: none, waited: false })
    }

    held = client.accounts[i]
    number: Int? = if client.style.numbers == :absent { none } else { held.kind.number }
    won = winner(@rules, held.kind.words, number, held.cents, checks_numbers, @listed)
    won.map(rule => Mapping { treatment: rule.treatment, rule: rule.id, waited: false })
  })
}

// Codes and names are few, so that new categories often have those of old or missing ones.
fn draw_category(edit rng: Rng, id: CategoryId, others: [Category]) -> Category {
  codes: List<Text> = ["A10", "L10", "0150", "a b", "5%", "-1", "X,1", "é", "7", "8"]
  names: List<Text> = [
    "Revenue",
    "Bank overdraft",
    "Total",
    `Plant, "net" <b>`,
    "=Sum",
    "R&D",
    "Café",
    "a",
    "b",
    "c",
  ]
  fallback = "N{rng.below(1_000_000_000)}"
  (code, label) = (pick(edit rng, codes), pick(edit rng, names))
  Category {
    id,
    code: if others.any(it => it.code == code) { copy fallback } else { code },
    label: if others.any(it => it.label == label) { copy fallback } else { label },
    section: pick(edit rng, Section.all),
    side: pick(edit rng, Side.all),
  }
}

fn add_or_edit(edit rng: Rng, edit actual: Actual, edit model: Model, id: CategoryId) {
  others = model.listed.filter(it => it.id != id)
  category = draw_category(edit rng, id, others)
  expect actual.chart.mistake_in(category) is none
  actual.change(ChartChange { categories: actual.chart.categories_with(category) })
  if model.listed.find_where(it => it.id == id and it.section == category.section) is some(at) {
    model.listed[at] = category
  } else {
    model.listed = others + [category]
  }
}

fn draw_table(edit rng: Rng, chart: Chart) -> List<Category> {
  var drawn = List<Category>()
  for _ in 0..rng.between(1, 8) { drawn.push(draw_category(edit rng, :cash, drawn)) }
  lines = drawn.map(it => "{it.code}\t{it.label}\t{it.section.label}\t{it.side.label}")
  read = read_table("Code\tCategory\tSection\tSide\n{lines.join("\n")}", chart)
  expect read.map(it => Category { ..it, id: :cash }) == drawn
  read
}

// Each suggestion is kept, changed or cleared.
fn replace_with(edit rng: Rng, edit actual: Actual, edit model: Model, categories: [Category]) {
  var succession = Succession.of(actual.chart, categories)
  leaving = model.in_order().filter(old_one => categories.all(it => it.id != old_one.id))
  expect succession.leaving == leaving
  for category in leaving {
    var answer = categories.first_where(it => it.label == category.label)?.id
    expect succession.answers.get(category.id) == answer
    if rng.chance(0.8) {
      answer = if rng.chance(0.8) { pick(edit rng, categories).id } else { none }
      succession.answer(category.id, answer)
    }

    if answer is some(successor) { model.move(category.id, successor) }
  }

  actual.change(succession.change())
  model.listed = categories
}

fn give_successor(edit rng: Rng, edit actual: Actual, edit model: Model, id: CategoryId) {
  successor = pick(edit rng, model.listed).id
  actual.change(ChartChange {
    categories: actual.chart.categories,
    answers: Map.of([id], it => (it, successor)),
  })

  model.move(id, successor)
}

fn change_chart(edit rng: Rng, edit actual: Actual, edit model: Model) {
  chosen = pick(edit rng, model.listed).id
  missing = model.missing()
  match rng.below(5) {
    0 => add_or_edit(edit rng, edit actual, edit model, actual.chart.new_id())
    1 => add_or_edit(edit rng, edit actual, edit model, chosen)
    2 if model.listed.size > 1 => {
      others = model.in_order().filter(it => it.id != chosen)
      replace_with(edit rng, edit actual, edit model, others)
    }
    3 if not missing.is_empty() => {
      id = pick(edit rng, missing)
      give_successor(edit rng, edit actual, edit model, id)
    }
    else => {
      categories = draw_table(edit rng, actual.chart)
      replace_with(edit rng, edit actual, edit model, categories)
    }
  }
}

fn check(actual: Actual, model: Model, client: Client) {
  expect actual.chart.categories == model.in_order()
  expect actual.intake.book.rules == model.rules and actual.firm_book?.rules == model.rules
  expect RuleBook.standard().following(actual.chart.successors).rules == model.standard
  expect model.missing().all(id => actual.chart.missing.any(it => it.id == id))
  expect placements_of(actual.intake, chart: actual.chart).map(it => it.decision.treatment())
    == model.mappings(client, actual.intake.checks_numbers).map(it => it?.treatment)

  file = FirmFile { chart: actual.chart, book: RuleBook { rules: model.rules, next_id: 99 } }
  opened = FirmFile.read(file.write()) else panic("the firm's own file opens")
  expect opened.book == file.book and opened.chart.categories == actual.chart.categories
  expect opened.chart.successors == actual.chart.successors
}

test "however the chart changes, each account follows its own mapping or waits, into every export" (
  seed: u32,
) {
  set_time_limit(120s)
  var rng = random.new(seed)
  client = draw_client(edit rng)
  var intake = paste_and_answer(client)
  confirm_signs(edit intake, client)
  first = draw_mappings(edit rng, edit intake, client)
  decide_by_hand(edit intake, first)

  var actual = Actual { chart: Chart.standard(), intake, firm_book: intake.book }
  var model = Model {
    listed: standard_categories,
    rules: intake.book.rules,
    standard: RuleBook.standard().rules,
    by_hand: first.map(it => if it.rule is none { some(it.treatment) } else { none }),
  }

  for _ in 0..5 {
    change_chart(edit rng, edit actual, edit model)
    check(actual, model, client)
  }

  for id in model.missing() { give_successor(edit rng, edit actual, edit model, id) }
  check(actual, model, client)

  // A new section or side can hold a rule back, and then the accountant decides.
  decided = Mapping { treatment: Treatment.all_to(model.listed[0].id), rule: none, waited: true }
  mappings = model.mappings(client, intake.checks_numbers).map(it => it else copy decided)
  for i, entry in sheet_of(intake).entries() {
    if mappings[i].waited { actual.intake.map_by_hand([entry.id], decided.treatment) }
  }

  finished = report_of(actual.intake, chart: actual.chart) else panic("nothing waits")
  expected = Expected(client, mappings, left_out_of(intake), listed: model.in_order())
  expected.check_balances(spreadsheets.balances(finished))
  expected.check_trail(spreadsheets.trail(finished))
  expected.check_workpaper(workpaper(finished).text())
}
