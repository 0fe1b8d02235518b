[
  {
    "id": "ADVERT",
    "conditions": ["genre = 'advert'", "seconds <= 120"],
    "targets": {"loudness_range": {"target": 8.0, "tolerance": 0.0, "is_ceiling": true}}
  },
  {
    "id": "STREAM",
    "conditions": ["delivery = 'streaming'"],
    "targets": {"integrated_loudness": {"target": -16.0, "tolerance": 1.0}}
  },
  {
    "id": "US",
    "conditions": ["delivery = 'us'"],
    "is_waivable": false,
    "targets": {
      "integrated_loudness": {"target": -24.0, "tolerance": 2.0},
      "true_peak": {"target": -2.0, "tolerance": 0.0, "is_ceiling": true}
    }
  }
]
