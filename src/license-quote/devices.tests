// The command's quotes for products that are sold per device.
import server/scenarios
import ./inputs { app_terms, device, district, per_device, two_servers }
import ./main { printed, run_quote, with_tool }

test "a quote shows its count, its packs and each discount" with scenarios {
  laptops = district(devices: [device("a", ["App"]), device("b", ["App"])])
  pricing = `{"pack_size": 5, "pack_price": 1200, "education_percent": 12.5,`
    + `"volume_discounts": [{"from_licenses": 5, "percent": 10}]}`
  expected = """
    App (Acme)
      Per device: 2 devices = 2 licenses
      Order: 2 needed, 1 pack of 5 = 5 licenses (3 spare)
        List price, at $1,200.00 a pack  $1,200.00
        Volume discount, 10%              -$120.00
        Education discount, 12.5%         -$135.00
        Cost                               $945.00

    App    $945.00
    Total  $945.00
    """
  with_tool(() => {
    expect run_quote(laptops, app_terms(per_device, pricing)) == printed(expected)
  })
}

test "a device count names each kind of machine" with scenarios {
  with_tool(() => {
    output = run_quote(two_servers, app_terms(per_device)).stdout
    expect output.contains("Per device: 0 devices + 1 server + 3 virtual machines = 4 licenses\n")
  })
}
