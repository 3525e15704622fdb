{
  "name": "Kirkholm branch",
  "length_m": 12000,
  "surveyed": "2027-01-04",
  "recording": "kirkholm.csv",
  "assumed_growth_mm_per_day": { "top": 0.06, "alignment": 0.045, "cant": 0.04, "twist": 0.035 },
  "tamper": { "working_m_per_hour": 200, "travel_km_per_hour": 20, "depot_m": 2000 },
  "limits_mm": { "top": 20, "alignment": 16, "cant": 14, "twist": 12 },
  "weekends": [{ "date": "2027-01-23", "opens": "22:00", "hours": 1.85 }]
}
