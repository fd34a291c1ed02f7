// The names in the input, and the one rule that says when two ids or two schools are the same.
import unicode

pub type Name = Text where it.chars.any(char => look_of(char) is :visible), "can't be blank"

// The last two are the invisible characters that come with exported or pasted text.
type Look = visible | space | ignorable | control

inline fn look_of(char: Char) -> Look {
  match char {
    '!'..='~' => :visible
    _ if char.is_space() => :space  // That includes tabs and line breaks.
    '\u{0}'..='\u{1f}' | '\u{7f}'..='\u{9f}' => :control
    _ if unicode.is_default_ignorable(char) => :ignorable
    else => :visible
  }
}

// Two ids, or two schools, are the same if they have the same key. The rule, which README.md gives,
// is to fold a name and then simplify it.
pub fn match_key(name: Str) -> Text {
  key = folded(name)

  // This shortcut only saves time, and names.tests checks that it changes no key.
  if is_simple(key) { key } else { simplified(key) }
}

// Takes away the ignorable characters, case, surrounding spaces, and how an accent was typed.
fn folded(name: Str) -> Text { unicode.name_key(without(name, :ignorable)) }

// Put any new step just before the last one, where it can't separate two names that are the same
// today. Have `is_simple` return false for the keys that it changes, or names.tests will fail.
fn simplified(folded_name: Str) -> Text {
  // Dropping these before folding would separate a few names that are the same today. Folding turns
  // a Greek iota subscript into a letter, and a control character between the subscript and an
  // accent decides which letter has that accent.
  var key = without(folded_name, :control)

  key = with_single_spaces(key)
  key = with_straight_apostrophes(key)
  key = with_plain_i(key)
  unicode.nfc(key)
}

// Whether `simplified` is sure to leave this folded name as it is, as it does most.
fn is_simple(key: Str) -> Bool {
  key.chars.all(char => char is ' '..='~' or (unicode.is_letter(char) and char != 'ı'))
    and not key.contains("  ")
}

inline fn without(text: Str, look: Look) -> Text {
  var kept = ""
  for char in text.chars {
    if look_of(char) != look { kept.push_char(char) }
  }

  kept
}

fn with_single_spaces(key: Str) -> Text { unicode.words(key).join(" ") }

fn with_straight_apostrophes(key: Str) -> Text { key.replace("‘", "'").replace("’", "'") }

const dot_above = '\u{307}'

// Makes i, I, ı and İ one letter. Folding has already turned I into i, and İ into i and a dot.
fn with_plain_i(key: Str) -> Text {
  var plain = "", is_at_i = false
  for char in unicode.nfd(key).chars {
    if is_at_i and char == dot_above { continue }
    is_at_i = char is 'i' | 'ı' or (is_at_i and sorts_before_dot(char))
    plain.push_char(if char == 'ı' { 'i' } else { char })
  }

  plain
}

// Whether `char` is a mark, such as a cedilla, that `nfd` puts between a letter and its dot above.
// That depends on the mark's combining class, which the unicode package doesn't give. So this puts
// the mark after a dot, and sees whether `nfd` moves it.
fn sorts_before_dot(char: Char) -> Bool { unicode.nfd("{dot_above}{char}") != "{dot_above}{char}" }
