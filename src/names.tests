// The claims leave it to one function to say which ids are the same. These tests say what a reader
// of the rosters would expect of it: nothing that they can't see changes a quote.
import ./by_school
import ./inventory { Device, Hours, Inventory, Job, Server, VirtualMachine }
import ./net_quote { NetQuote }
import ./owned { Entry, Holdings }
import ./quote
import ./samples { job, per_staff, terms_for, year_end }
import ./staff

// Chooses a character from a set: one of the set's ranges, and a place in it.
data Pick { range: u8, offset: u16 }

// `property` is Unicode's name for the set.
fn Pick.among(self, property: Str) -> Text {
  ranges = unicode.property_ranges(property) else panic("it's a property")
  at = Int(@range) % (ranges.size / 2) * 2
  code = ranges[at] + Int(@offset) % (ranges[at + 1] - ranges[at] + 1)
  "{Char.of(u32(code)) else panic("it's a character")}"
}

fn Pick.space(self) -> Text { @among("White_Space") }

// The control characters are U+0000 to U+001F and U+007F to U+009F. Of those, U+0009 to U+000D and
// U+0085 are tabs and line breaks, which can be seen as a gap.
type Invisible = ignorable(Pick) | control(Control)
type Control = u8 where it is 0x00..=0x08 | 0x0e..=0x1f | 0x7f..=0x84 | 0x86..=0x9f

fn Invisible.text(self) -> Text {
  match self {
    :ignorable(pick) => pick.among("Default_Ignorable_Code_Point")
    :control(code) => "{Char(code)}"
  }
}

table Apostrophe | mark: Str {
  straight       | "'"
  opening        | "‘"
  closing        | "’"
}

// The last is İ, typed as two characters.
table LetterI | letter: Str {
  small       | "i"
  capital     | "I"
  dotless     | "ı"
  dotted      | "İ"
  with_dot    | "I\u{307}"
}

type Word = Int where 0 <= it <= 3

// These differ in ways that can be seen, so each is a different name.
const words: List<Text> = ["li's e1", "li's e\u{301}1", "li's e 1", "li's e10"]

// A word as someone might have typed or pasted it, with invisible characters at any positions.
// `gap` has what stands for each of its spaces, unless it's empty.
data Spelling {
  word: Word,
  is_shouted: Bool,
  is_padded: Bool,
  gap: List<Pick>,
  apostrophe: Apostrophe,
  i: LetterI,
  hidden: List<(u8, Invisible)>,
}

fn Spelling.name(self) -> Name {
  var word = if @is_shouted { unicode.upper(words[@word]) } else { words[@word] }
  word = word.replace("'", @apostrophe.mark).replace(if @is_shouted { "I" } else { "i" }, @i.letter)
  if not @gap.is_empty() {
    word = word.replace(" ", @gap.map(it => it.space()).join(""))
  }

  padded = if @is_padded { " {word}\u{a0}" } else { word }
  var pieces = padded.char_list().map(char => "{char}")
  for (at, invisible) in @hidden { pieces.insert(Int(at) % (pieces.size + 1), invisible.text()) }
  pieces.join("")
}

fn distinct_words(spellings: [Spelling]) -> Int { Set.of(spellings.map(it => it.word)).size }

fn counted(roster: List<Job>) -> staff.StaffCount {
  quoted = quote.make(Inventory { staff: roster }, terms_for(per_staff(:in_full)))
  :staff(it) = quoted.lines["app"].licensing else panic("the line should count staff")
  it.count
}

// In these two, each row has its own hours or its own place, so that none is a repeated job, and
// the hours stay small enough for a long list to get a quote.
test "ids are one person just when they read the same" (ids: List<Spelling>) {
  roster = List.filled_by(
    ids.size,
    at => job(ids[at].name(), "School {at / 10}", Hours.units(at % 10 + 1)),
  )
  expect counted(roster).licenses == distinct_words(ids)
}

test "schools are one school just when they read the same" (schools: List<Spelling>) {
  roster = List.filled_by(
    schools.size,
    at => job("p{at / 100}", schools[at].name(), Hours.units(at % 100 + 1)),
  )
  expect counted(roster).people.values().map(it => Int(it.schools.size))
    == schools.chunks(100).map(own => distinct_words(own))
}

test "a job is repeated just when its id and its school read the same" (
  ids: [Spelling; 2],
  schools: [Spelling; 2],
) {
  roster = List.filled_by(2, at => job(ids[at].name(), schools[at].name(), 20))
  if distinct_words(ids) == 1 and distinct_words(schools) == 1 {
    expect counted(roster) fails :repeated_job(id, school, _)
      and (id, school) == (roster[0].id, roster[0].school)
  } else {
    expect counted(roster).licenses == distinct_words(ids)
  }
}

test "machines are repeated just when their ids read the same" (ids: [Spelling; 3]) {
  virtual_machines: List<VirtualMachine> = [VirtualMachine { id: ids[0].name(), cores: 1 }]
  district = Inventory {
    devices: [Device { id: ids[1].name() }],
    servers: [
      Server { id: ids[2].name(), processors: 1, cores_per_processor: 1, virtual_machines },
    ],
  }

  expect (district.repeated_machine_id() is none) == (distinct_words(ids) == 3)
}

test "schools share a row just when they read the same" (schools: List<Spelling>) {
  roster = List.filled_by(schools.size, at => job("p{at}", schools[at].name(), 0.01))
  (_, divided) = by_school.make(Inventory { staff: roster }, terms_for(per_staff(:in_full)))
  expect divided.schools.size == distinct_words(schools)
}

fn net_of(device_id: Name, owned: List<Entry>) -> NetQuote {
  district = Inventory { devices: [Device { id: device_id, software: ["app"] }] }
  net_quote.make(district, terms_for(:device), Holdings { needed_through: year_end, owned })
}

test "an entry covers a machine just when their ids read the same" (ids: [Spelling; 2]) {
  tied = Entry { id: "PO", product: "app", licenses: 1, machine: ids[0].name() }
  expect net_of(ids[1].name(), [tied]).total == if distinct_words(ids) == 1 { 0 } else { 10 }
}

test "entries are repeated just when their ids read the same" (ids: [Spelling; 2]) {
  entries = ids.map(id => Entry { id: id.name(), product: "app", licenses: 1 })
  if distinct_words(ids) == 1 {
    expect net_of("d1", entries) fails :repeated_entry(_, _)
  } else {
    expect net_of("d1", entries).total == 0
  }
}

test "a name with nothing to see is blank" (hidden: List<Invisible>) {
  expect Name.of(hidden.map(it => it.text()).join(" ")) is none
}

test "each of the first 256 characters is ignored just if it's invisible" {
  for code in 0..256 {
    is_invisible = Control.of(code) is not none or code == 0xad  // That's the soft hyphen.
    expect (match_key("e{Char(u8(code))}1") == match_key("e1")) == is_invisible
  }
}

test "other likenesses make different names" {
  names = [
    "St. Mary's",
    "St Mary's",
    "Saint Mary's",
    "St.Mary's",
    "St.-Mary's",
    "St.–Mary's",
    "St. Marys",
    "St. Mary`s",
    "St. Mary´s",
    "St. Maryʼs",
    "St. Mary''s",
    "St. Mary' s",
    "St. Máry's",
    "Liz",
    "Líz",
    "Lîz",
    "Lïz",
    "Lịz",
    "Lí\u{307}z",
    "Liż",
    "Llz",
    "L1z",
  ]
  expect Set.of(names.map(name => match_key(name))).size == names.size
}

// These combine with each other, or change case, in unusual ways.
const awkward = "iIıİíỊaαﬁ\u{301}\u{307}\u{323}\u{345} \u{a0}\u{0}’"

// Every text of up to `most` of those characters.
fn awkward_texts(most: Size) -> List<Text> {
  if most == 0 { return [""] }
  [Text("")] + awkward_texts(most - 1).flat_map(text => awkward.char_list().map(it => "{text}{it}"))
}

test "names that differ only in case, or in how an accent is typed, are always the same" {
  for text in awkward_texts(4) { expect match_key(text) == match_key(unicode.name_key(text)) }
}

test "every letter is the same as its capital and its small form" {
  for range in (unicode.property_ranges("Cased") else panic("it's a property")).chunks(2) {
    for code in range[0]..=range[1] {
      char = Char.of(u32(code)) else panic("it's a character")
      for other in [
        unicode.upper("{char}"),
        unicode.lower("{char}"),
        "{unicode.lower_char(char)}",
      ] {
        expect match_key(other) == match_key("{char}")
      }
    }
  }
}

test "i, I, ı and İ are one letter, whatever accents follow" {
  letter = each(LetterI.all).letter
  for rest in awkward_texts(3) { expect match_key("{letter}{rest}") == match_key("i{rest}") }
}

// These three fail if `simplified` gets a step that `is_simple` doesn't know of.
fn expect_shortcut_is_right(name: Str) { expect match_key(name) == simplified(folded(name)) }

test "the shortcut is right for each single character" {
  for code in 0..0x1_0000 {
    if Char.of(u32(code)) is some(char) { expect_shortcut_is_right("a{char}b") }
  }
}

test "the shortcut is right for each pair of ASCII characters" {
  for first in u8(0)..128 {
    for second in u8(0)..128 {
      pair = "{Char(first)}{Char(second)}"
      for name in [pair, "a{pair}b"] { expect_shortcut_is_right(name) }
    }
  }
}

test "the shortcut is right for any text" (name: Text) { expect_shortcut_is_right(name) }
