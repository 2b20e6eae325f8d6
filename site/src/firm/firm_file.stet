// What a firm passes to a colleague. Nothing of a client's can be put in one.
import json { Json }
import ../books/account { plain_words }
import ../books/chart { Chart, id_limit }
import ../mapping/rule_book { RuleBook }
import ../mapping/rules { Pattern, Treatment }

// `book` has the rules that new clients start with, and the chart has the successors.
pub data FirmFile { chart: Chart, book: RuleBook }
pub FirmFile is Json { is_saved = true }

pub fn FirmFile.write(self) -> Text {
  // A missing category that only the client's mappings name is the client's business.
  named = Set.of(@book.rules.flat_map(rule => rule.treatment.categories()))
  var file = self
  file.chart.forget_missing(id => named.has(id))
  json.pretty(json.encode(file))
}

// This is none if the file is damaged, or breaks a rule of charts or mappings. Reading a chart, a
// split or a rank checks that one's own rules.
pub fn FirmFile.read(text: Str) -> FirmFile? {
  file = json.decode_strict<FirmFile>(text) catch _ { return none }
  rules = file.book.rules
  is_sound = has_sound_ids(file.book)
    and rules.all(
      rule => is_sound_pattern(rule.pattern) and is_sound_treatment(rule.treatment, file.chart)
    )
  if is_sound { file } else { none }
}

fn has_sound_ids(book: RuleBook) -> Bool {
  1 <= book.next_id < id_limit
    and book.rules.all(rule => 1 <= rule.id < book.next_id)
    and Set.of(book.rules.map(rule => rule.id)).size == book.rules.size
}

fn is_sound_pattern(pattern: Pattern) -> Bool {
  match pattern {
    :range(first, last) => 0 <= first <= last
    :keywords(keywords) =>
      not keywords.is_empty() and keywords.all(it => not it.is_empty() and it == plain_words(it))
  }
}

fn is_sound_treatment(treatment: Treatment, chart: Chart) -> Bool {
  shares = treatment.split.shares
  Set.of(shares.map(share => share.category)).size == shares.size
    and treatment.categories().all(id => chart.has(id) or chart.missing.any(it => it.id == id))
}
