// What can be wrong with the codes and names in a list of categories.
import unicode
import ./category { Category }

pub const max_categories = 500

pub table Part | word: Str | max_chars: Int {
  code         | "code"    | 20
  name         | "name"    | 80
}

fn Part.of(self, category: Category) -> Str {
  if self == :code { category.code } else { category.label }
}

// `shared` has the position of the first category with the same code or name.
pub type Flaw = blank(Part) | too_long(Part) | broken(Part) | shared(Part, Size) | one_too_many
pub data Fault { position: Size, flaw: Flaw }

// `other` is what to call the category that a code or a name is shared with.
pub fn Flaw.explain(self, other: fn(Size) -> Text) -> Text {
  match self {
    :blank(part) => "The {part.word} is blank."
    :too_long(part) => "The {part.word} is over {part.max_chars} characters."
    :broken(part) => "The {part.word} runs over two lines."
    :shared(part, position) => "The {part.word} is the same as that of {other(position)}."
    :one_too_many => "A chart can have at most {max_categories} categories."
  }
}

pub fn faults_in(categories: [Category]) -> List<Fault> {
  var faults = faults_of(:code, categories) + faults_of(:name, categories)
  if categories.size > max_categories {
    faults.push(Fault { position: max_categories, flaw: :one_too_many })
  }

  faults
}

fn faults_of(part: Part, categories: [Category]) -> List<Fault> {
  var faults = List<Fault>(), firsts = Map<Text, Size>()
  for position, category in categories {
    text = part.of(category)
    name_key = unicode.name_key(text)
    if name_key.is_empty() {
      faults.push(Fault { position, flaw: :blank(part) })
    } else if text.char_count() > part.max_chars {
      faults.push(Fault { position, flaw: :too_long(part) })
    } else if text.has('\n') or text.has('\r') {
      faults.push(Fault { position, flaw: :broken(part) })
    } else if firsts.get(name_key) is some(first) {
      faults.push(Fault { position, flaw: :shared(part, first) })
    } else {
      firsts[name_key] = position
    }
  }

  faults
}
