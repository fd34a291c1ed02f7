// The claims leave it to one function to say which ids are the same. These tests say what a reader
// of the rosters would expect of it: nothing that they can't see changes a quote.
import unicode
import ./inventory { Device, Inventory, Job, Name, Server, VirtualMachine }
import ./pricing { Pricing }
import ./quote
import ./staff { StaffTerms }
import ./terms { Product, Terms }

// One of the ranges of characters that Unicode calls invisible, and a place in it.
data Invisible { range: u8, offset: u16 }

fn Invisible.text(self) -> Text {
  ranges = unicode.property_ranges("Default_Ignorable_Code_Point") else panic("it's a property")
  at = Int(@range) % (ranges.size / 2) * 2
  code = ranges[at] + Int(@offset) % (ranges[at + 1] - ranges[at] + 1)
  "{Char.of(u32(code)) else panic("it's a character")}"
}

type Word = Int where 0 <= it <= 3

// These differ in ways that can be seen, so each is a different name.
const words: List<Text> = ["e1", "e\u{301}1", "e 1", "e10"]

// A word as someone might have typed or pasted it, with invisible characters at any positions.
data Spelling { word: Word, is_shouted: Bool, is_padded: Bool, hidden: List<(u8, Invisible)> }

fn Spelling.name(self) -> Name {
  word = if @is_shouted { unicode.upper(words[@word]) } else { words[@word] }
  padded = if @is_padded { " {word}\u{a0}" } else { word }
  var pieces = padded.char_list().map(char => "{char}")
  for (at, invisible) in @hidden { pieces.insert(Int(at) % (pieces.size + 1), invisible.text()) }
  pieces.join("")
}

fn distinct_words(spellings: [Spelling]) -> Int { Set.of(spellings.map(it => it.word)).size }

fn counted(roster: List<Job>) -> staff.StaffCount {
  measure = terms.Measure.staff(StaffTerms { full_time_hours: 40, part_time: :in_full })
  product = Product { vendor: "Acme", measure, pricing: Pricing { pack_price: 1 } }
  offered = Terms { products: Map.of_pairs([("app", product)]) }
  :staff(it) = quote.make(Inventory { staff: roster }, offered).lines["app"].licensing
    else panic("the line should count staff")
  it.count
}

fn job(id: Name, school: Name, hundredths: Int) -> Job {
  Job { id, school, weekly_hours: inventory.Hours.units(hundredths), software: ["app"] }
}

// In these two, each row has its own hours or its own place, so that none is a repeated job, and
// the hours stay small enough for a long list to get a quote.
test "ids are one person just when they read the same" (ids: List<Spelling>) {
  roster = List.filled_by(ids.size, at => job(ids[at].name(), "School {at / 10}", at % 10 + 1))
  expect counted(roster).licenses == distinct_words(ids)
}

test "schools are one school just when they read the same" (schools: List<Spelling>) {
  roster = List.filled_by(schools.size, at => job("p{at / 100}", schools[at].name(), at % 100 + 1))
  expect counted(roster).people.values().map(it => Int(it.schools.size))
    == schools.chunks(100).map(own => distinct_words(own))
}

test "a job is repeated just when its id and its school read the same" (
  ids: [Spelling; 2],
  schools: [Spelling; 2],
) {
  roster = List.filled_by(2, at => job(ids[at].name(), schools[at].name(), 20_00))
  if distinct_words(ids) == 1 and distinct_words(schools) == 1 {
    expect counted(roster) fails :repeated_job(id, school, _)
      and (id, school) == (roster[0].id, roster[0].school)
  } else {
    expect counted(roster).licenses == distinct_words(ids)
  }
}

test "machines are repeated just when their ids read the same" (ids: [Spelling; 3]) {
  virtual_machines: List<VirtualMachine> = [VirtualMachine { id: ids[0].name(), cores: 1 }]
  district = Inventory {
    devices: [Device { id: ids[1].name() }],
    servers: [
      Server { id: ids[2].name(), processors: 1, cores_per_processor: 1, virtual_machines },
    ],
  }

  expect (district.repeated_machine_id() is none) == (distinct_words(ids) == 3)
}

test "a name with nothing to see is blank" (hidden: List<Invisible>) {
  expect Name.of(hidden.map(it => it.text()).join(" ")) is none
}
