[
  {
    "id": "MUSIC-1",
    "checks": ["loudness_range"],
    "conditions": ["genre = \"music\""]
  },
  {
    "id": "ARCHIVE-7",
    "checks": ["integrated_loudness", "loudness_range"],
    "conditions": ["source starts_with 'archive'", "year < 1990"]
  },
  {
    "id": "SPORT-2",
    "checks": ["integrated_loudness"],
    "conditions": ["genre = 'sport'", "live", "integrated_loudness <= -21.0"]
  }
]
