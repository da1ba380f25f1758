// How tags, synonyms and captions are compared: word by word, ignoring case, punctuation and
// characters that don't show.
import unicode

// Ends an emoji such as the # key, and is no word of its own.
const keycap = '\u{20e3}'

pub fn is_currency(char: Char) -> Bool { unicode.category(char) is :currency_symbol }

// A plus or a currency sign belongs to its word, so that "C++" isn't "C", and "€5" isn't "$5".
fn is_word_break(char: Char) -> Bool {
  char.is_space()
    or char == keycap
    or (unicode.is_punctuation_or_symbol(char) and char != '+' and not is_currency(char))
}

// Given the text after a word, returns the # signs that end it. "C#" has one, and "#a#b" has none.
fn final_sharps(after: Str) -> Str {
  (sharps, rest) = unicode.split_prefix_where(after, char => char == '#')
  goes_on = rest.decode_char(0) is some((next, _)) and (next == keycap or not is_word_break(next))
  if goes_on { "" } else { sharps }
}

// Leaves out soft hyphens, marks of direction, the selectors that follow emoji, and the like.
pub fn visible(text: Str) -> Text {
  if text.is_ascii() { return text }
  unicode.split_where(text, unicode.is_default_ignorable).join("")
}

// Returns the words of `text`, in the form in which they're compared.
pub fn words(text: Str) -> List<Text> {
  folded = unicode.name_key(visible(text))
  var found = List<Text>(), rest = folded[..]
  while not rest.is_empty() {
    (word, after) = unicode.split_prefix_where(rest, char => not is_word_break(char))
    if not word.is_empty() { found.push(word + final_sharps(after)) }
    rest = unicode.split_prefix_where(after, is_word_break).1
  }

  found
}

// A full stop, a question mark, an exclamation mark or a semicolon. An ellipsis is three full
// stops, and the rest are how other scripts write them.
fn is_stop(char: Char) -> Bool {
  char is '.' | '?' | '!' | ';' | '…' | '‼' | '⁉'
    or char is '。' | '．' | '？' | '！' | '；' | '।' | '\u{37e}' | '\u{61b}' | '\u{61f}'
      | '\u{6d4}'
}

// `stops` has the position of each word that has a stop between it and the one before.
pub data Wording { words: List<Text> = [], stops: Set<Int> = Set() }

pub fn wording(text: Str) -> Wording {
  var found = Wording {}
  for sentence in unicode.split_where(text, is_stop) {
    more = words(sentence)
    if not found.words.is_empty() and not more.is_empty() { _ = found.stops.add(found.words.size) }
    found.words.append(more)
  }

  found
}

// Two spellings are the same phrase if they have the same key. Text that has no words, such as an
// emoji, stands for itself.
pub fn key(text: Str) -> Text {
  found = words(text)
  if found.is_empty() { unicode.name_key(text) } else { found.join(" ") }
}

// The key in older saved decisions, in which neither # nor a currency sign counts.
pub fn unsigned_key(text: Str) -> Text {
  found = words(unicode.split_where(text, char => char == '#' or is_currency(char)).join(" "))
  if found.is_empty() { unicode.name_key(text) } else { found.join(" ") }
}

// The regular English endings, as (singular, plural).
const endings = [
  ("", "s"),
  ("s", "ses"),
  ("x", "xes"),
  ("z", "zes"),
  ("ch", "ches"),
  ("sh", "shes"),
  ("o", "oes"),
  ("y", "ies"),
]

// Guesses at a phrase's singular and plural. Some of the guesses aren't words. No plural ends in
// "ss", so brass isn't bras.
pub fn other_forms(phrase_key: Str) -> List<Text> {
  var forms = List<Text>()
  for (singular, plural) in endings {
    if phrase_key.strip_suffix(plural) is some(stem) and not phrase_key.ends_with("ss") {
      forms.push("{stem}{singular}")
    }

    if phrase_key.strip_suffix(singular) is some(stem) {
      form = "{stem}{plural}"
      if not form.ends_with("ss") { forms.push(form) }
    }
  }

  forms
}

// Whether a phrase has another among its words, in the singular or the plural. Both are keys.
pub fn contains(outer: Str, inner: Str) -> Bool {
  spaced = " {outer} "
  spaced.contains(" {inner} ") or other_forms(inner).any(form => spaced.contains(" {form} "))
}

fn is_opening(char: Char) -> Bool { char is '(' | '（' }

pub fn has_parentheses(text: Str) -> Bool { text.chars.any(char => is_opening(char)) }

// Puts `gap` in place of each part in parentheses, nested or full-width. A parenthesis that has no
// partner is left where it is.
pub fn without_parentheses(text: Str, gap: Str) -> Text {
  var rest = "", starts = List<Size>()
  for char in text.chars {
    if char is ')' | '）' and starts.pop() is some(start) {
      rest.truncate(start)
      rest.add(gap)
    } else {
      if is_opening(char) { starts.push(rest.size) }
      rest.push_char(char)
    }
  }

  rest
}

// Drops the end of a name that ends in ")", from its last "(" on. This is an older rule than
// `without_parentheses`, and it's kept so that no name stops answering to a tag. It doesn't pair
// parentheses or know full-width ones, so "Kite (bird (Milvus))" still answers to "kite bird".
pub fn before_last_opening(name: Str) -> Str {
  (start, _) = name.cut_last('(')
  if name.ends_with(")") and not start.is_blank() { start } else { name }
}

// Puts text on one line, with single spaces.
pub fn tidy(text: Str) -> Text { unicode.words(text).join(" ") }

// A space that splits a word in two is more than spacing. A character that doesn't show is less.
pub fn differ_only_in_spacing(first: Str, second: Str) -> Bool {
  first == second or (unspaced(first) == unspaced(second) and words(first) == words(second))
}

fn unspaced(text: Str) -> Text { unicode.words(visible(text)).join("") }

// Whether there's nothing to see.
pub fn is_blank(text: Str) -> Bool { unicode.trim(visible(text)).is_empty() }

// Splits a list of tags or synonyms at its commas, semicolons and line breaks.
pub fn split_list(text: Str) -> List<Text> {
  unicode
    .split_where(text, char => char is ',' | ';' | '\n')
    .map(item => tidy(item))
    .filter(item => not is_blank(item))
}

expect key("  Hard-Hat ") == "hard hat" and key("#crane") == "crane"
expect key("CAFE\u{301}") == key("café")
expect key("C++") != key("C") and key("🐦") != key("🏗")
expect key("#crane#heron") == "crane heron" and key("Call#\u{fe0f}\u{20e3}") == "call"
expect split_list("crane,  tower   crane;;\r\n dawn, ") == ["crane", "tower crane", "dawn"]
expect other_forms("tower cranes").has("tower crane") and other_forms("city").has("cities")
