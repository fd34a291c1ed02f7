{
  "staff": [
    {"id": "E101", "school": "Elm", "weekly_hours": 40, "software": ["Office Suite"]},
    {"id": "E102", "school": "Elm", "weekly_hours": 20, "software": ["Office Suite"]},
    {"id": "E102", "school": "Oak", "weekly_hours": 20, "software": ["Office Suite"]},
    {"id": "E103", "school": "Oak", "weekly_hours": 12.5, "software": ["Office Suite"]},
    {"id": "E104", "school": "Oak", "weekly_hours": 30}
  ],
  "devices": [
    {"id": "elm-lab-1", "software": ["Antivirus"]},
    {"id": "oak-office", "software": ["Antivirus"]}
  ],
  "servers": [
    {
      "id": "district-1", "processors": 2, "cores_per_processor": 6,
      "virtual_machines": [
        {"id": "grades", "cores": 8, "software": ["Database", "Antivirus"]},
        {"id": "payroll", "cores": 8, "software": ["Database"]},
        {"id": "meals", "cores": 2, "software": ["Database"]}
      ]
    },
    {
      "id": "oak-1", "processors": 1, "cores_per_processor": 8,
      "virtual_machines": [{"id": "library", "cores": 5, "software": ["Database"]}]
    }
  ]
}
