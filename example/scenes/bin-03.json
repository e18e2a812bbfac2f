{"items": [{
  "product": "tea",
  "pose": {"position_mm": [0, 0, 620], "rotation": {"x": 1, "y": 0, "z": 0, "w": 0}},
  "grasps": [
    {"id": "g1", "score": 0.86, "contact_mm": [-15, 5, 620], "approach": [0, 0, 1]},
    {"id": "g2", "score": 0.79, "contact_mm": [20, 0, 620], "approach": [0, 0, 1]}
  ]
}]}
