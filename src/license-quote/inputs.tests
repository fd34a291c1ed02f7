// Builds the command's input for the tests in this folder. It's written as JSON text, and not
// encoded from the library's types, so that the tests hold the command to README.md's formats.
// Nothing is escaped here, so a name may have JSON's own escapes.

fn list_of(items: [Text]) -> Text { "[{items.join(", ")}]" }

fn names_of(software: [Str]) -> Text { list_of(software.map(name => "\"{name}\"")) }

// The inventory.

pub fn district(staff: [Text] = [], devices: [Text] = [], servers: [Text] = []) -> Text {
  """
    \{"staff": {list_of(staff)}, "devices": {list_of(devices)}, "servers": {list_of(servers)}}
    """
}

pub fn job(id: Str, school: Str, hours: Str, software: [Str] = ["Office"]) -> Text {
  """
    \{"id": "{id}", "school": "{school}", "weekly_hours": {hours}, "software": {names_of(software)}}
    """
}

pub fn device(id: Str, software: [Str] = ["Antivirus"]) -> Text {
  """
    \{"id": "{id}", "software": {names_of(software)}}
    """
}

// Devices from "d1" on, each with Antivirus.
pub fn protected_devices(count: Size) -> List<Text> {
  List.filled_by(count, at => device("d{at + 1}"))
}

pub fn server(id: Str, processors: Int, cores_each: Int, virtual_machines: [Text]) -> Text {
  """
    \{"id": "{id}", "processors": {processors}, "cores_per_processor": {cores_each},
      "virtual_machines": {list_of(virtual_machines)}}
    """
}

pub fn virtual_machine(id: Str, cores: Int, software: [Str] = ["Database"]) -> Text {
  """
    \{"id": "{id}", "cores": {cores}, "software": {names_of(software)}}
    """
}

pub const elm_and_oak =
  district([job("E1", "Elm", "40"), job("E2", "Elm", "40"), job("E3", "Oak", "40")], [device("d1")])

// "big" has App itself, and "small" has it only on a virtual machine.
pub const two_servers = """
  \{"servers": [
    \{"id": "big", "processors": 2, "cores_per_processor": 6, "software": ["App"],
      "virtual_machines": [\{"id": "a", "cores": 2, "software": ["App"]},
        \{"id": "b", "cores": 2, "software": ["App"]}]},
    \{"id": "small", "processors": 1, "cores_per_processor": 4,
      "virtual_machines": [\{"id": "c", "cores": 2, "software": ["App"]}]}
  ]}
  """

// The terms.

pub fn terms(products: [Text]) -> Text { "\{\"products\": \{{products.join(", ")}}}" }

pub fn product(name: Str, measure: Str, pricing: Str, vendor: Str = "Acme") -> Text {
  """
    "{name}": \{"vendor": "{vendor}", "measure": {measure}, "pricing": {pricing}}
    """
}

pub fn priced_at(pack_price: Int) -> Text { "\{\"pack_price\": {pack_price}}" }

pub const per_device = `"device"`
pub const in_full = `"in_full"`
pub const pro_rata = `"pro_rata"`

pub fn per_staff(full_time_hours: Int, part_time: Str) -> Text {
  """
    \{"staff": \{"full_time_hours": {full_time_hours}, "part_time": {part_time}}}
    """
}

pub fn fraction(numerator: Int, denominator: Int) -> Text {
  """
    \{"fraction": \{"numerator": {numerator}, "denominator": {denominator}}}
    """
}

pub fn per_server(methods: [Text]) -> Text { "\{\"server\": \{{methods.join(", ")}}}" }

// In these two methods, `more` has any other fields.
pub fn per_host(unit: Str, more: Str = "") -> Text {
  "\"per_host\": \{\"unit\": \"{unit}\"{after_comma(more)}}"
}

pub fn per_virtual_machine(unit: Str, more: Str = "", own_price: Int? = none) -> Text {
  pricing = if own_price is some(price) { ", \"pricing\": {priced_at(price)}" } else { "" }
  "\"per_virtual_machine\": \{\"unit\": \"{unit}\"{after_comma(more)}{pricing}}"
}

fn after_comma(fields: Str) -> Text {
  if fields.is_empty() { "" } else { ", {fields}" }
}

// Terms for one product, named App.
pub fn app_terms(measure: Str, pricing: Str = `{"pack_price": 10}`) -> Text {
  terms([product("App", measure, pricing)])
}

pub const office = product("Office", per_staff(40, pro_rata), priced_at(72))
pub const office_terms = terms([office])

pub const antivirus = product(
  "Antivirus",
  per_device,
  `{"pack_size": 5, "pack_price": 150, "volume_discounts": [{"from_licenses": 250, "percent": 15}]}`,
)

pub const antivirus_terms = terms([antivirus])

pub const reader = product(
  "Reader",
  per_staff(40, in_full),
  `{"pack_size": 10, "pack_price": 100, "education_percent": 20}`,
)

pub const school_terms = terms([office, reader, antivirus])

// What's owned.

pub fn holding(entries: [Text], needed_through: Str = "2028-06-30") -> Text {
  "\{\"needed_through\": \"{needed_through}\", \"owned\": {list_of(entries)}}"
}

// `more` has any other fields.
pub fn entry(id: Str, product_name: Str, licenses: Int, more: Str = "") -> Text {
  """
    \{"id": "{id}", "product": "{product_name}", "licenses": {licenses}{after_comma(more)}}
    """
}
