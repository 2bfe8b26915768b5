{
  "ports": ["Mull", "Coll", "Tiree"],
  "moment_limit_kg_mm": 15000000,
  "lanes": [
    {"id": "center", "length_mm": 20000, "headroom_mm": 4500, "offset_mm": 0, "exit": "stern"}
  ],
  "vehicles": [
    {"id": "ambulance", "length_mm": 6500, "height_mm": 2800, "weight_kg": 4500, "origin": "Coll", "destination": "Tiree"},
    {"id": "post-van", "length_mm": 4900, "height_mm": 1950, "weight_kg": 2200, "destination": "Tiree"},
    {"id": "red-car", "length_mm": 4300, "height_mm": 1500, "weight_kg": 1300, "destination": "Coll"},
    {"id": "camper", "length_mm": 5500, "height_mm": 3000, "weight_kg": 3500, "origin": "Mull", "destination": "Coll"},
    {"id": "blue-car", "length_mm": 3600, "height_mm": 1450, "weight_kg": 1100, "origin": "Mull", "destination": "Tiree"}
  ]
}
