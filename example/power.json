{
  "trade": "power",
  "routes": [
    {"name": "Tray1", "maintenance": {"above": 300}, "boxes": [
      {"x": [4200, 4600], "y": [8000, 14000], "z": [4000, 4100]}
    ]},
    {"name": "Tray2", "boxes": [
      {"x": [9000, 9400], "y": [7000, 10400], "z": [6650, 6750]},
      {"x": [9400, 22000], "y": [10000, 10400], "z": [6650, 6750]}
    ]}
  ]
}
