{
  "name": "Ashby to Kirkholm",
  "length_m": 40000,
  "seed": 2,
  "surveyed": "2027-01-04",
  "tamper": { "working_m_per_hour": 250, "travel_km_per_hour": 30, "depot_m": 14000 },
  "limits_mm": { "top": 20, "alignment": 16, "cant": 14, "twist": 12 },
  "weekends": [
    { "date": "2027-02-13", "opens": "22:00", "hours": 8 },
    { "date": "2027-02-27", "opens": "22:00", "hours": 5 },
    { "date": "2027-03-14", "opens": "00:30", "hours": 7.5 },
    { "date": "2027-04-03", "opens": "22:00", "hours": 6 },
    { "date": "2027-04-24", "opens": "22:00", "hours": 6 },
    { "date": "2027-05-15", "opens": "22:00", "hours": 5 }
  ]
}
