{
  "trade": "air",
  "routes": [
    {"name": "Supply", "insulation": 50, "boxes": [
      {"x": [3000, 4000], "y": [2000, 9000], "z": [4000, 4600], "maintenance": {"above": 500}},
      {"x": [3000, 4000], "y": [9000, 14000], "z": [4000, 4600]}
    ]},
    {"name": "Exhaust", "boxes": [
      {"x": [12000, 12800], "y": [8000, 14000], "z": [6200, 6700]}
    ]}
  ]
}
