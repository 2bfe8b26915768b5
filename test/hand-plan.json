{
  "aboard": [
    {"vehicle": "coach", "lane": "port", "position_mm": 7000},
    {"vehicle": "milk-tanker", "lane": "starboard", "position_mm": 0},
    {"vehicle": "ambulance", "lane": "port", "position_mm": 0}
  ],
  "ashore": [
    {"vehicle": "crane"},
    {"vehicle": "gravel-truck"},
    {"vehicle": "red-car", "reason": "no_room"},
    {"vehicle": "blue-car"},
    {"vehicle": "post-van"},
    {"vehicle": "camper"}
  ]
}
