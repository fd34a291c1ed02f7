{
  "needed_through": "2028-06-30",
  "owned": [
    {"id": "PO-1", "product": "Office Suite", "licenses": 2, "expires": "2028-08-31"},
    {"id": "PO-2", "product": "Antivirus", "licenses": 5, "expires": "2027-08-31"},
    {"id": "PO-3", "product": "Database", "licenses": 3},
    {"id": "OEM", "product": "Database", "licenses": 16, "machine": "oak-1"}
  ]
}
