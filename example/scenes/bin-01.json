{"items": [{
  "product": "cereal",
  "pose": {"position_mm": [100, 50, 600], "rotation": {"x": 1, "y": 0, "z": 0, "w": 0}},
  "grasps": [
    {"id": "g1", "score": 0.93, "contact_mm": [140, 50, 600], "approach": [0, 0, 1]},
    {"id": "g2", "score": 0.88, "contact_mm": [90, 60, 600], "approach": [0.5, 0, 0.866]},
    {"id": "g3", "score": 0.81, "contact_mm": [95, 45, 600], "approach": [0, 0, 1]},
    {"id": "g4", "score": 0.64, "contact_mm": [40, 50, 600], "approach": [0, 0.1, 1]}
  ]
}]}
