// What a district has, and the software that's installed on it.
import json { Json }
import unicode
import ./amounts { Positive }

pub type Name = Text where is_visible(it), "can't be blank"

fn is_visible(text: Str) -> Bool {
  for char in text.chars {
    if not (char.is_space() or unicode.is_default_ignorable(char) or is_control(char)) {
      return true
    }
  }

  false
}

// Tabs and line breaks don't count, since they're spaces.
fn is_control(char: Char) -> Bool {
  char is '\u{0}'..='\u{1f}' | '\u{7f}'..='\u{9f}' and not char.is_space()
}

// Two ids, or two schools, are the same if they have the same key. It ignores case, surrounding
// spaces, and the invisible characters that come with exported or pasted text. Any run of spaces
// inside a name is one space, curly apostrophes are straight, and i, I, ı and İ are one letter.
pub fn match_key(name: Str) -> Text {
  key = unicode.name_key(without(name, char => unicode.is_default_ignorable(char)))

  // Most names need no more, and it saves time to stop here.
  if is_plain(key) { return key }

  // These steps start from `key`, so they can't separate two names that it makes the same.
  spaced = unicode.words(without(key, is_control)).join(" ")
  unicode.nfc(with_plain_i(spaced.replace("‘", "'").replace("’", "'")))
}

// Whether `key` has just printable ASCII and letters other than ı, with no two spaces together.
fn is_plain(key: Str) -> Bool {
  for char in key.chars {
    if not (char is ' '..='~' or (unicode.is_letter(char) and char != 'ı')) { return false }
  }

  not key.contains("  ")
}

const dot_above = '\u{307}'

// Turns the small forms of ı and İ into i. That of İ is an i and then a dot, but a mark such as a
// cedilla may come between them.
fn with_plain_i(key: Str) -> Text {
  var plain = "", is_at_i = false
  for char in unicode.nfd(key).chars {
    if is_at_i and char == dot_above { continue }
    is_at_i = char is 'i' | 'ı' or (is_at_i and sorts_before_dot(char))
    plain.push_char(if char == 'ı' { 'i' } else { char })
  }

  plain
}

fn sorts_before_dot(char: Char) -> Bool { unicode.nfd("{dot_above}{char}") != "{dot_above}{char}" }

fn without(text: Str, is_ignored: fn(Char) -> Bool) -> Text {
  var kept = ""
  for char in text.chars {
    if not is_ignored(char) { kept.push_char(char) }
  }

  kept
}

pub type Hours = Decimal(2)

// A week has no more, so this limits each job, and all of someone's jobs together.
pub const max_weekly_hours: Hours = 168

pub type WeeklyHours = Hours where 0 < it <= max_weekly_hours

// One row of a school's roster. Someone with several jobs has several rows, with the same id.
pub data Job { id: Name, school: Name, weekly_hours: WeeklyHours, software: List<Name> = [] }

pub data Device { id: Name, software: List<Name> = [] }

pub data VirtualMachine { id: Name, cores: Positive, software: List<Name> = [] }

// A physical server. Its own `software` runs outside any virtual machine.
pub data Server {
  id: Name,
  processors: Positive,
  cores_per_processor: Positive,
  software: List<Name> = [],
  virtual_machines: List<VirtualMachine> = [],
}

// Each `software` list in it names products exactly as the vendors' terms do.
pub data Inventory { staff: List<Job> = [], devices: List<Device> = [], servers: List<Server> = [] }
pub Inventory is Json

internal fn Server.guests_with(self, product: Name) -> List<VirtualMachine> {
  @virtual_machines.filter(guest => guest.software.has(product))
}

// The products on the server itself and on its virtual machines, with any repeats.
internal fn Server.all_software(self) -> List<Name> {
  claim every product: Name {
    result.has(product)
      == (@software.has(product) or @virtual_machines.any(guest => guest.software.has(product)))
  }

  @software + @virtual_machines.flat_map(guest => guest.software)
}

// Returns the first id that a second machine also has, however it's typed.
internal fn Inventory.repeated_machine_id(self) -> Name? {
  claim if result is some(id) { is_repeated(self, id) } else { has_distinct_machines(self) }

  guests = @servers.flat_map(server => server.virtual_machines)
  ids = @devices.map(it => it.id) + @servers.map(it => it.id) + guests.map(it => it.id)
  var seen = Set<Text>()
  for at, id in ids {
    invariant ids[..at].all_distinct(it => match_key(it))
    invariant every key: Text { seen.has(key) == ids[..at].any(it => match_key(it) == key) }

    if not seen.add(match_key(id)) { return id }
  }

  none
}

pub spec fn has_distinct_machines(district: Inventory) -> Bool {
  machine_ids(district).all_distinct(id => match_key(id))
}

// Whether a machine has `id`, and an earlier one has an id that counts as the same.
pub spec fn is_repeated(district: Inventory, id: Name) -> Bool {
  ids = machine_ids(district)
  any at in 0..ids.size {
    ids[at] == id and ids[..at].any(earlier => match_key(earlier) == match_key(id))
  }
}

spec fn machine_ids(district: Inventory) -> [Name] {
  district.devices.map(it => it.id)
    + district.servers.map(it => it.id)
    + district.servers.flat_map(server => server.virtual_machines).map(it => it.id)
}
