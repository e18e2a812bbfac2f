{"items": [{
  "product": "aspirin",
  "pose": {"position_mm": [-80, 20, 640], "rotation": {"x": 0.7071, "y": 0.7071, "z": 0, "w": 0}},
  "grasps": [
    {"id": "g1", "score": 0.9, "contact_mm": [-80, 25, 640], "approach": [0, 0, 1]},
    {"id": "g2", "score": 0.55, "contact_mm": [-80, -18, 640], "approach": [0, 0, 1]}
  ]
}, {
  "product": "tea",
  "pose": {"position_mm": [60, -40, 610], "rotation": {"x": 0, "y": 1, "z": 0, "w": 0}},
  "grasps": [
    {"id": "g3", "score": 0.7, "contact_mm": [80, -40, 610], "approach": [0, 0, 1]}
  ]
}]}
