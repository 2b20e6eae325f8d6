// What can be wrong with the codes and names in a list of categories.
import unicode
import ./category { Category }

pub const max_categories = 500

pub table Part | word: Str | max_chars: Int {
  code         | "code"    | 20
  name         | "name"    | 80
}

fn Part.of(self, category: Category) -> Str {
  claim result == match self {
    :code => category.code
    :name => category.label
  }

  if self == :code { category.code } else { category.label }
}

// `shared` has the position of the first category with the same code or name.
pub type Flaw = blank(Part) | too_long(Part) | broken(Part) | shared(Part, Size) | one_too_many
pub data Fault { position: Size, flaw: Flaw }

// `other` is what to call the category that a code or a name is shared with.
pub fn Flaw.explain(self, other: fn(Size) -> Text) -> Text {
  match self {
    :blank(part) => "The {part.word} is blank."
    :too_long(part) => "The {part.word} is over {part.max_chars} characters."
    :broken(part) => "The {part.word} runs over two lines."
    :shared(part, position) => "The {part.word} is the same as that of {other(position)}."
    :one_too_many => "A chart can have at most {max_categories} categories."
  }
}

spec fn is_sound(part: Part, categories: [Category]) -> Bool {
  every j, category in categories {
    text = part.of(category)
    not unicode.name_key(text).is_empty()
      and text.char_count() <= (if part == :code { 20 } else { 80 })
      and not (text.has('\n') or text.has('\r'))
      and every i in 0..j {
        unicode.name_key(part.of(categories[i])) != unicode.name_key(text)
      }
  }
}

pub spec fn make_a_chart(categories: [Category]) -> Bool {
  1 <= categories.size <= 500 and is_sound(:code, categories) and is_sound(:name, categories)
}

pub fn faults_in(categories: [Category]) -> List<Fault> {
  claim categories.is_empty() or result.is_empty() == make_a_chart(categories)

  var faults = faults_of(:code, categories) + faults_of(:name, categories)
  if categories.size > max_categories {
    faults.push(Fault { position: max_categories, flaw: :one_too_many })
  }

  faults
}

fn faults_of(part: Part, categories: [Category]) -> List<Fault> {
  claim result.is_empty() == is_sound(part, categories)

  var faults = List<Fault>(), firsts = Map<Text, Size>()
  for position, category in categories {
    invariant faults.is_empty() == is_sound(part, categories[..position])
    invariant if faults.is_empty() {
      (every i in 0..position { firsts.has(unicode.name_key(part.of(categories[i]))) })
        and every taken, i in firsts {
          i < position and unicode.name_key(part.of(categories[i])) == taken
        }
    }

    text = part.of(category)
    name_key = unicode.name_key(text)
    if name_key.is_empty() {
      faults.push(Fault { position, flaw: :blank(part) })
    } else if text.char_count() > part.max_chars {
      faults.push(Fault { position, flaw: :too_long(part) })
    } else if text.has('\n') or text.has('\r') {
      faults.push(Fault { position, flaw: :broken(part) })
    } else if firsts.get(name_key) is some(first) {
      faults.push(Fault { position, flaw: :shared(part, first) })
    } else {
      firsts[name_key] = position
    }
  }

  faults
}
