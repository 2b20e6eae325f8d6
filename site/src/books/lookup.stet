// Finding categories from what's typed in a picker.
import text_search
import unicode
import ./category { Category }

// The categories whose code and name have this text in them, as they're listed. But one that has it
// as its whole code, or else as its whole name, comes first.
pub fn look_up(categories: [Category], typed: Str) -> List<Category> {
  spec wanted = unicode.name_key(typed)
  claim every category in result { categories.has(category) }
  claim if not wanted.is_empty() {
    if categories.any(it => unicode.name_key(it.code) == wanted) {
      result.first() is some(first) and unicode.name_key(first.code) == wanted
    } else if categories.any(it => unicode.name_key(it.label) == wanted) {
      result.first() is some(first) and unicode.name_key(first.label) == wanted
    }
  }

  found = categories.filter(
    category => text_search.contains("{category.code} {category.label}", typed.trim())
  )

  named = named_in_full(categories, typed) else return found
  [named] + found.filter(category => category != named)
}

fn named_in_full(categories: [Category], typed: Str) -> Category? {
  wanted = unicode.name_key(typed)
  if wanted.is_empty() { return none }
  if categories.first_where(it => unicode.name_key(it.code) == wanted) is some(coded) {
    return coded
  }

  categories.first_where(it => unicode.name_key(it.label) == wanted)
}
