// What a district has, and the software that's installed on it.
import json { Json }
import ./amounts { Positive }
import ./names { Name, match_key }

pub type Hours = Decimal(2)

// A week has no more, so this limits each job, and all of someone's jobs together.
pub const max_weekly_hours: Hours = 168

pub type WeeklyHours = Hours where 0 < it <= max_weekly_hours

// One row of a school's roster. Someone with several jobs has several rows, with the same id.
pub data Job { id: Name, school: Name, weekly_hours: WeeklyHours, software: List<Name> = [] }

pub data Device { id: Name, software: List<Name> = [] }

pub data VirtualMachine { id: Name, cores: Positive, software: List<Name> = [] }

// A physical server. Its own `software` runs outside any virtual machine.
pub data Server {
  id: Name,
  processors: Positive,
  cores_per_processor: Positive,
  software: List<Name> = [],
  virtual_machines: List<VirtualMachine> = [],
}

// Each `software` list in it names products exactly as the vendors' terms do.
pub data Inventory { staff: List<Job> = [], devices: List<Device> = [], servers: List<Server> = [] }
pub Inventory is Json

// A "guest" is a virtual machine.
internal fn Server.guests_with(self, product: Name) -> List<VirtualMachine> {
  @virtual_machines.filter(guest => guest.software.has(product))
}

// The products on the server itself and on its virtual machines, with any repeats.
internal fn Server.all_software(self) -> List<Name> {
  claim every product: Name {
    result.has(product)
      == (@software.has(product) or @virtual_machines.any(guest => guest.software.has(product)))
  }

  @software + @virtual_machines.flat_map(guest => guest.software)
}

// Returns the first id that a second machine also has, however it's typed.
internal fn Inventory.repeated_machine_id(self) -> Name? {
  claim if result is some(id) { is_repeated(self, id) } else { has_distinct_machines(self) }

  guests = @servers.flat_map(server => server.virtual_machines)
  ids = @devices.map(it => it.id) + @servers.map(it => it.id) + guests.map(it => it.id)
  var seen = Set<Text>()
  for at, id in ids {
    invariant ids[..at].all_distinct(it => match_key(it))
    invariant every key: Text { seen.has(key) == ids[..at].any(it => match_key(it) == key) }

    if not seen.add(match_key(id)) { return id }
  }

  none
}

pub spec fn has_distinct_machines(district: Inventory) -> Bool {
  machine_ids(district).all_distinct(id => match_key(id))
}

// Whether a machine has `id`, and an earlier one has an id that counts as the same.
pub spec fn is_repeated(district: Inventory, id: Name) -> Bool {
  ids = machine_ids(district)
  any at in 0..ids.size {
    ids[at] == id and ids[..at].any(earlier => match_key(earlier) == match_key(id))
  }
}

spec fn machine_ids(district: Inventory) -> [Name] {
  district.devices.map(it => it.id)
    + district.servers.map(it => it.id)
    + district.servers.flat_map(server => server.virtual_machines).map(it => it.id)
}
