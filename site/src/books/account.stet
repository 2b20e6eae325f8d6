// One of the client's accounts, once its sign is known.
import json { Json }
import text_search
import unicode
import ./money { Money }

// What the accountant's decisions are filed under, so that they outlast edits to the pasted text.
// `repeat` counts the earlier lines that have the same number and name.
pub data AccountId { number: Text, name: Text, repeat: Int = 0 }
pub AccountId is Json

// `line` is the account's line number in the pasted text.
pub data Account { id: AccountId, line: Int, balance: Money }

pub fn AccountId.title(self) -> Text { "{@number} {@name}".trim() }

// The number that ranges go by. A sub-account such as 4000-10 goes with 4000, but a short first
// part, as in 1-1100, is a prefix and is kept.
pub fn AccountId.range_number(self) -> Int? {
  var digits = ""
  for part in unicode.split_where(@number, c => not c.is_digit()) {
    if digits.size >= 3 { break }
    digits.add(part)
  }

  digits.to_int()
}

// A name's words without case, accents or punctuation, and with a space on both sides of each.
pub type Words { pub readonly spaced: Text }

pub fn Words.of(name: Str) -> Words {
  claim result.spaced == " {plain_words(name)} "

  Words { spaced: " {plain_words(name)} " }
}

// The phrase is there between two spaces, as it stands or with "s" or "es" added.
pub spec fn has_phrase(words: Words, phrase: Str) -> Bool {
  words.spaced.contains(" {phrase} ")
    or words.spaced.contains(" {phrase}s ")
    or words.spaced.contains(" {phrase}es ")
}

// Whether the name has this phrase or its plural, as whole words. So "rent" is in "Rents paid", and
// isn't in "Current account". The phrase has to be spelled as `plain_words` would give it.
pub fn Words.mention(self, phrase: Str) -> Bool {
  claim result == has_phrase(self, phrase)

  @spaced.contains(phrase) and ["", "s", "es"].any(ending => @spaced.contains(" {phrase}{ending} "))
}

pub fn Words.mention_any(self, phrases: [Text]) -> Bool { phrases.any(phrase => @mention(phrase)) }

pub fn plain_words(text: Str) -> Text {
  folded = text_search.fold(text).replace("'", "").replace("’", "")
  unicode
    .split_where(folded, c => not (unicode.is_letter(c) or c.is_digit()))
    .filter(word => not word.is_empty())
    .join(" ")
}
