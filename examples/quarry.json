{
  "name": "Quarry branch",
  "length_m": 6000,
  "seed": 399,
  "surveyed": "2027-01-04",
  "tamper": { "working_m_per_hour": 100, "travel_km_per_hour": 20 },
  "limits_mm": { "top": 15, "alignment": 12, "cant": 11, "twist": 9 },
  "weekends": [
    { "date": "2027-01-23", "opens": "22:00", "hours": 3 },
    { "date": "2027-02-20", "opens": "22:00", "hours": 2 }
  ]
}
