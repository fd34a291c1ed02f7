// Counts the licenses for a product that's sold per device. A server or a virtual machine that has
// it counts as a device too.
import ./amounts { Count }
import ./inventory { Inventory, Name }

// The ids of the machines that have the product. Each needs one license.
pub data DeviceCount { devices: List<Name>, servers: List<Name>, virtual_machines: List<Name> }

pub fn count(district: Inventory, product: Name) -> DeviceCount {
  DeviceCount {
    devices: district.devices.filter(it => it.software.has(product)).map(it => it.id),
    servers: district.servers.filter(it => it.software.has(product)).map(it => it.id),
    virtual_machines: district.servers.flat_map(it => it.guests_with(product)).map(it => it.id),
  }
}

pub fn DeviceCount.licenses(self) -> Count {
  @devices.size + @servers.size + @virtual_machines.size
}
