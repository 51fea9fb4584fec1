{
  "dancers": [
    {"name": "Amara", "mode": "wheelchair", "skills": ["tilts"]},
    {"name": "Bo", "mode": "wheelchair", "hours_per_minute": 0.75, "skills": ["tilts"]},
    {"name": "Cleo", "mode": "standing", "hours_per_minute": 0.5, "skills": ["lifts"]},
    {"name": "Dev", "mode": "standing", "skills": ["lifts", "signing"]},
    {"name": "Esme", "mode": "wheelchair", "hours_per_minute": 1.25},
    {"name": "Finn", "mode": "standing", "hours_per_minute": 1.5, "skills": ["lifts"]}
  ],
  "pieces": [
    {"name": "Estuary", "parts": [
      {"name": "Tide", "dancer": "Amara", "minutes": 8, "only": "wheelchair", "needs": ["tilts"]},
      {"name": "Eddy", "dancer": "Bo", "minutes": 4},
      {"name": "Reed", "dancer": "Cleo", "minutes": 3},
      {"name": "Heron", "dancer": "Dev", "minutes": 10, "needs": ["lifts"]}
    ]},
    {"name": "Night Shift", "parts": [
      {"name": "Porter", "dancer": "Esme", "minutes": 6, "only": "wheelchair"},
      {"name": "Baker", "dancer": "Finn", "minutes": 5, "known_by": ["Cleo"]},
      {"name": "Radio", "dancer": "Dev", "minutes": 4, "needs": ["signing"]}
    ]}
  ]
}
