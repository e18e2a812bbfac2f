{
  "cereal": "cartons",
  "tea": "cartons",
  "aspirin": "blister-packs"
}
