// Counts the licenses for a product that's sold per device.
import ./amounts { Count }
import ./inventory { Inventory, Name }

// The ids of the machines that have the product. Each needs one license.
pub data DeviceCount { devices: List<Name> }

pub fn count(district: Inventory, product: Name) -> DeviceCount {
  DeviceCount {
    devices: district.devices.filter(device => device.software.has(product)).map(it => it.id),
  }
}

pub fn DeviceCount.licenses(self) -> Count { @devices.size }
