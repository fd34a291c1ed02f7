{
  "products": {
    "Office Suite": {
      "vendor": "Papermill",
      "measure": {"staff": {"full_time_hours": 35, "part_time": "pro_rata"}},
      "pricing": {"pack_price": 72, "education_percent": 40}
    },
    "Antivirus": {
      "vendor": "Moat",
      "measure": "device",
      "pricing": {"pack_size": 5, "pack_price": 99.95}
    },
    "Database": {
      "vendor": "Rowhouse",
      "measure": {
        "server": {
          "per_host": {"unit": "core", "minimum_cores_per_processor": 8, "minimum_cores": 16},
          "per_virtual_machine": {"unit": "core", "minimum_cores": 4}
        }
      },
      "pricing": {
        "pack_size": 2,
        "pack_price": 900,
        "volume_discounts": [{"from_licenses": 20, "percent": 10}],
        "education_percent": 25
      }
    }
  }
}
