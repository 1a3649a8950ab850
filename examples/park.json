{
  "window": {"start": "23:00", "end": "00:45"},
  "pipes": [
    {"name": "main", "limit": 100},
    {"name": "north", "from": "main", "limit": 60}
  ],
  "zones": [
    {"name": "Bowling green", "pipe": "north", "flow": 45, "total": 30, "longest_run": 10, "soak": 30},
    {"name": "Rose beds", "pipe": "north", "flow": 22.5, "total": 24, "longest_run": 12, "soak": 20},
    {"name": "Pitch", "pipe": "main", "flow": 70, "total": 50, "longest_run": 25, "soak": 15}
  ]
}
