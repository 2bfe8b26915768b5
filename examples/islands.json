{
  "ports": ["Mull", "Coll", "Tiree"],
  "moment_limit_kg_mm": 15000000,
  "gap_mm": 500,
  "lanes": [
    {"id": "port", "length_mm": 22000, "headroom_mm": 4500, "offset_mm": -3000, "exit": "stern"},
    {"id": "center", "length_mm": 15000, "headroom_mm": 2200, "offset_mm": 0, "exit": "bow", "entry": "stern"},
    {"id": "starboard", "length_mm": 22000, "headroom_mm": 4500, "offset_mm": 3000, "exit": "stern"}
  ],
  "vehicles": [
    {"id": "ambulance", "length_mm": 6500, "height_mm": 2800, "weight_kg": 4500, "destination": "Mull"},
    {"id": "milk-tanker", "length_mm": 10000, "height_mm": 3500, "weight_kg": 18000, "destination": "Tiree"},
    {"id": "coach", "length_mm": 12000, "height_mm": 3600, "weight_kg": 16000, "destination": "Tiree"},
    {"id": "crane", "length_mm": 9000, "height_mm": 4800, "weight_kg": 24000, "destination": "Coll"},
    {"id": "gravel-truck", "length_mm": 8000, "height_mm": 3200, "weight_kg": 26000, "destination": "Coll"},
    {"id": "red-car", "length_mm": 4300, "height_mm": 1500, "weight_kg": 1300, "destination": "Coll"},
    {"id": "blue-car", "length_mm": 4600, "height_mm": 1450, "weight_kg": 1500, "destination": "Mull"},
    {"id": "post-van", "length_mm": 4900, "height_mm": 1950, "weight_kg": 2200, "destination": "Tiree"},
    {"id": "camper", "length_mm": 11500, "height_mm": 3000, "weight_kg": 5000, "destination": "Mull"}
  ]
}
