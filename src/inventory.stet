// What a district has, and the software that's installed on it.
import json { Json }
import unicode

pub type Name = Text where not it.is_blank(), "can't be blank"

pub type Hours = Decimal(2)
pub type WeeklyHours = Hours where 0 < it <= 168

// One row of a school's roster. Someone with several jobs has several rows, with the same id.
pub data Job { id: Name, school: Name, weekly_hours: WeeklyHours, software: List<Name> = [] }

pub data Device { id: Name, software: List<Name> = [] }

// Each `software` list in it names products exactly as the vendors' terms do.
pub data Inventory { staff: List<Job> = [], devices: List<Device> = [] }
pub Inventory is Json

// Returns the first id that a second machine also has, ignoring case and surrounding spaces.
pub fn Inventory.repeated_machine_id(self) -> Name? {
  var seen = Set<Text>()
  for device in @devices {
    if not seen.add(unicode.name_key(device.id)) { return device.id }
  }

  none
}
