{
  "ports": ["Mull", "Tiree"],
  "moment_limit_kg_mm": 10000000,
  "lanes": [
    {"id": "left", "length_mm": 18000, "headroom_mm": 4500, "offset_mm": -3000, "exit": "stern"},
    {"id": "right", "length_mm": 18000, "headroom_mm": 4500, "offset_mm": 3000, "exit": "stern"}
  ],
  "vehicles": [
    {"id": "tanker", "length_mm": 10000, "height_mm": 3500, "weight_kg": 18000, "destination": "Tiree"},
    {"id": "coach", "length_mm": 12000, "height_mm": 3600, "weight_kg": 16000, "destination": "Tiree"},
    {"id": "crane", "length_mm": 9000, "height_mm": 4800, "weight_kg": 24000, "destination": "Mull"},
    {"id": "car", "length_mm": 4300, "height_mm": 1500, "weight_kg": 1300, "destination": "Mull"}
  ]
}
