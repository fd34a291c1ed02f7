// What a district has, and the software that's installed on it.
import json { Json }
import unicode

pub type Name = Text where not it.is_blank(), "can't be blank"

// In each record, `software` names products exactly as the vendors' terms do.
pub data Device { id: Name, software: List<Name> = [] }

pub data Inventory { devices: List<Device> = [] }
pub Inventory is Json

// Returns the first id that a second machine also has, ignoring case and surrounding spaces.
pub fn Inventory.repeated_machine_id(self) -> Name? {
  var seen = Set<Text>()
  for device in @devices {
    if not seen.add(unicode.name_key(device.id)) { return device.id }
  }

  none
}
