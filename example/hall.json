{
  "clearance": 25,
  "merge_distance": 200,
  "edge_distance": 300,
  "walls": [
    {"name": "North", "x": [0, 20000], "y": [12000, 12300], "z": [0, 8000]},
    {"name": "East", "x": [20000, 20300], "y": [0, 12300], "z": [0, 8000], "allows_openings": false}
  ],
  "beams": [
    {"name": "B1", "x": [0, 20000], "y": [6000, 6400], "z": [5000, 5600]},
    {"name": "Ring", "x": [0, 20000], "y": [12000, 12300], "z": [5000, 5600]}
  ]
}
