{
  "integrated_loudness": {"target": -23.0, "tolerance": 0.5},
  "true_peak": {"target": -1.0, "tolerance": 0.0, "is_ceiling": true},
  "loudness_range": {"target": 10.0, "tolerance": 8.0}
}
