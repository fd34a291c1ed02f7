// The names in the input, and the one rule that says when two ids or two schools are the same.
import unicode

pub type Name = Text where is_visible(it), "can't be blank"

fn is_visible(text: Str) -> Bool {
  for char in text.chars {
    if not (char.is_space() or unicode.is_default_ignorable(char) or is_control(char)) {
      return true
    }
  }

  false
}

// Tabs and line breaks don't count, since they're spaces.
fn is_control(char: Char) -> Bool {
  char is '\u{0}'..='\u{1f}' | '\u{7f}'..='\u{9f}' and not char.is_space()
}

// Two ids, or two schools, are the same if they have the same key. It ignores case, surrounding
// spaces, and the invisible characters that come with exported or pasted text. Any run of spaces
// inside a name is one space, curly apostrophes are straight, and i, I, ı and İ are one letter.
pub fn match_key(name: Str) -> Text {
  key = unicode.name_key(without(name, char => unicode.is_default_ignorable(char)))

  // Most names need no more, and it saves time to stop here.
  if is_plain(key) { return key }

  // These steps start from `key`, so they can't separate two names that it makes the same.
  spaced = unicode.words(without(key, is_control)).join(" ")
  unicode.nfc(with_plain_i(spaced.replace("‘", "'").replace("’", "'")))
}

// Whether `key` has just printable ASCII and letters other than ı, with no two spaces together.
fn is_plain(key: Str) -> Bool {
  for char in key.chars {
    if not (char is ' '..='~' or (unicode.is_letter(char) and char != 'ı')) { return false }
  }

  not key.contains("  ")
}

const dot_above = '\u{307}'

// Turns the small forms of ı and İ into i. That of İ is an i and then a dot, but a mark such as a
// cedilla may come between them.
fn with_plain_i(key: Str) -> Text {
  var plain = "", is_at_i = false
  for char in unicode.nfd(key).chars {
    if is_at_i and char == dot_above { continue }
    is_at_i = char is 'i' | 'ı' or (is_at_i and sorts_before_dot(char))
    plain.push_char(if char == 'ı' { 'i' } else { char })
  }

  plain
}

fn sorts_before_dot(char: Char) -> Bool { unicode.nfd("{dot_above}{char}") != "{dot_above}{char}" }

fn without(text: Str, is_ignored: fn(Char) -> Bool) -> Text {
  var kept = ""
  for char in text.chars {
    if not is_ignored(char) { kept.push_char(char) }
  }

  kept
}
