// Counts the licenses for a product that's sold per device. A server or a virtual machine that has
// it counts as a device too.
import ./amounts { Count }
import ./holders { Holders }
import ./inventory { Inventory }
import ./names { Name }
import ./servers { has_product }

// The ids of the machines that have the product. Each needs one license.
pub data DeviceCount { devices: List<Name>, servers: List<Name>, virtual_machines: List<Name> }

pub fn count(
  district: Inventory,
  on_devices: Holders,
  on_servers: Holders,
  product: Name,
) -> DeviceCount {
  proved require on_devices.are_found(product, district.devices, it => it.software.has(product))
  proved require on_servers.are_found(product, district.servers, it => has_product(it, product))

  claim is_counted(result, district, product)

  var hosts = List<Name>(), virtual_machines = List<Name>()
  spec running = district.servers.filter(it => has_product(it, product))
  for done, at in on_servers.of(product) {
    invariant hosts == running[..done].filter(it => it.software.has(product)).map(it => it.id)
    invariant virtual_machines.size == running[..done].sum(
      server => server.virtual_machines.count(it => it.software.has(product))
    )
    invariant every server in running[..done] {
      every it in server.virtual_machines {
        if it.software.has(product) { virtual_machines.has(it.id) }
      }
    }

    server = district.servers[at]
    prove server == running[done]
    if server.software.has(product) { hosts.push(server.id) }
    virtual_machines += server.guests_with(product).map(it => it.id)
  }

  proof filter_is(district.servers, it => has_product(it, product))
  proof filter_sum(
    district.servers,
    it => has_product(it, product),
    server => server.virtual_machines.count(it => it.software.has(product)),
  )
  prove hosts.size == district.servers.count(it => it.software.has(product))
  prove virtual_machines.size
    == district.servers.sum(server => server.virtual_machines.count(it => it.software.has(product)))
  prove on_devices.of(product).map(at => district.devices[at].id)
    == district.devices.filter(it => it.software.has(product)).map(it => it.id)
  DeviceCount {
    devices: on_devices.of(product).map(at => district.devices[at].id),
    servers: hosts,
    virtual_machines,
  }
}

pub fn DeviceCount.licenses(self) -> Count {
  @devices.size + @servers.size + @virtual_machines.size
}

// Whether `count` names every machine with the product, and has no more ids than there are such
// machines.
pub spec fn is_counted(count: DeviceCount, district: Inventory, product: Name) -> Bool {
  (every it in district.devices {
    if it.software.has(product) { count.devices.has(it.id) }
  })
    and (every it in district.servers {
      if it.software.has(product) { count.servers.has(it.id) }
    })
    and (every server in district.servers {
      every it in server.virtual_machines {
        if it.software.has(product) { count.virtual_machines.has(it.id) }
      }
    })
    and count.devices.size == district.devices.count(it => it.software.has(product))
    and count.servers.size == district.servers.count(it => it.software.has(product))
    and count.virtual_machines.size == district.servers.sum(
      server => server.virtual_machines.count(it => it.software.has(product))
    )
}

pub spec fn licenses_needed(district: Inventory, product: Name) -> Int {
  district.devices.count(it => it.software.has(product))
    + district.servers.count(it => it.software.has(product))
    + district.servers.sum(server => server.virtual_machines.count(it => it.software.has(product)))
}
