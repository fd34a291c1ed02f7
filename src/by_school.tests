import ./inventory { Device, Hours, Server }
import ./samples { job, per_staff, sold_per }
import ./servers { HostTerms, ServerTerms }
import ./terms { Measure }

fn offered(app_price: Price = 72) -> Terms {
  per_server = Measure.server(ServerTerms { per_host: HostTerms { unit: :server } })
  Terms {
    products: Map.of_pairs([
      ("app", sold_per(per_staff(:pro_rata), app_price)),
      ("Antivirus", sold_per(:device, 30)),
      ("Mail", sold_per(per_staff(:pro_rata), 10)),
      ("Database", sold_per(per_server, 900)),
    ]),
  }
}

// Each school's shares, as "school product weight amount".
fn rows(jobs: [Job], app_price: Price = 72) -> List<Text> {
  (_, divided) = make(Inventory { staff: jobs }, offered(app_price))
  divided.schools.flat_map(school => school.shares.map(it => {
    "{school.name} {it.product} {it.weight.rounded_up} {it.amount}"
  }))
}

test "someone at two schools is one weight, which those share by hours" {
  expect rows([job("E1", "Elm", 30), job("e1", "Oak", 10)])
    == ["Elm app 0.75 54.00", "Oak app 0.25 18.00"]
  expect rows([job("E1", "Elm", 40), job("E1", "Oak", 40)])
    == ["Elm app 0.50 36.00", "Oak app 0.50 36.00"]
}

test "a job that doesn't list a product adds its hours, but its school doesn't pay" {
  expect rows([job("E1", "Elm", 20), job("E1", "Oak", 20, ["Mail"]), job("E2", "Ash", 40)])
    == ["Elm app 1.00 72.00", "Oak Mail 1.00 10.00", "Ash app 1.00 72.00"]
}

test "a product that a job lists twice counts once" {
  expect rows([job("E1", "Elm", 20, ["app", "app"]), job("E1", "Oak", 20)])
    == ["Elm app 0.50 36.00", "Oak app 0.50 36.00"]
}

test "a spare cent goes to the first school in the roster that has the product" {
  jobs = [
    job("E0", "Yew", 40, []),
    job("E1", "Oak", 40, []),
    job("E2", "Elm", 10),
    job("E3", "Ash", 10),
    job("E4", "OAK", 10),
  ]
  expect rows(jobs, 100) == ["Oak app 0.25 33.34", "Elm app 0.25 33.33", "Ash app 0.25 33.33"]
}

test "thirds of three people make an exact weight" {
  jobs =
    [1, 2, 3].flat_map(n => [job("E{n}", "Elm", Hours(15 * n)), job("E{n}", "Oak", Hours(30 * n))])
  (_, divided) = make(Inventory { staff: jobs }, offered())
  expect divided.schools.map(it => (it.shares[0].weight, it.total)) == [
    (Weight { rounded_up: 1, is_exact: true }, 72),
    (Weight { rounded_up: 2, is_exact: true }, 144),
  ]
}

test "machines belong to no school" {
  district = Inventory {
    staff: [job("E1", "Elm", 40, [])],
    devices: [Device { id: "Elm", software: ["Antivirus"] }],
    servers: [Server { id: "s", processors: 1, cores_per_processor: 1, software: ["Database"] }],
  }

  expect make(district, offered()).1 == BySchool {
    schools: [School { name: "Elm", shares: [], total: 0 }],
    devices_and_servers: 930,
  }
}
