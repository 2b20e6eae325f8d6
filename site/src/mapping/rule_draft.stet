// A rule while it's being filled in.
import ../books/account { plain_words }
import ../books/chart { Chart }
import ./rule_book { unsaved_id }
import ./rules { Pattern, Rank, Rule }
import ./treatment_draft { Mistake, TreatmentDraft }

// It keeps both kinds of pattern, so that switching between them loses nothing that was typed.
pub data RuleDraft {
  id: Int = unsaved_id,
  is_range: Bool = false,
  first: Text = "",
  last: Text = "",
  keywords: List<Text> = [],
  rank: Rank = 1,
  treatment: TreatmentDraft = TreatmentDraft {},
}

pub fn RuleDraft.of(rule: Rule) -> RuleDraft {
  draft = RuleDraft { id: rule.id, rank: rule.rank, treatment: TreatmentDraft.of(rule.treatment) }
  match rule.pattern {
    :range(first, last) => RuleDraft { ..draft, is_range: true, first: "{first}", last: "{last}" }
    :keywords(keywords) => RuleDraft { ..draft, keywords }
  }
}

pub fn RuleDraft.set_keywords(edit self, typed: [Text]) {
  @keywords = []
  for keyword in typed.map(text => plain_words(text)) {
    if not keyword.is_empty() and not @keywords.has(keyword) { @keywords.push(keyword) }
  }
}

pub fn RuleDraft.pattern(self) -> Pattern {
  if not @is_range {
    if @keywords.is_empty() { fail Mistake { message: "Enter a keyword." } }
    return :keywords(@keywords)
  }

  first = read_number(@first)
  last = if @last.is_blank() { first } else { read_number(@last) }
  if last < first { fail Mistake { message: "The range ends before it starts." } }
  :range(first, last)
}

pub fn RuleDraft.finish(self) -> Rule {
  Rule { id: @id, pattern: @pattern(), rank: @rank, treatment: @treatment.finish() }
}

pub fn RuleDraft.mistake(self, chart: Chart) -> Text? {
  _ = @pattern() catch mistake { return mistake.message }
  @treatment.mistake(chart)
}

fn read_number(typed: Str) -> Int {
  if typed.trim().to_int() is some(number) and number >= 0 { return number }
  fail Mistake { message: "Enter the range in digits, such as 4000 to 4999." }
}
