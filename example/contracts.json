[
  {
    "id": "L-101",
    "series": "Jäätie",
    "episodes": [1, 2, 3],
    "first_day": "2027-01-01",
    "last_day": "2027-06-30",
    "channels": ["TV1", "TV2"],
    "runs": 2,
    "free_repeats": {"count": 2, "within_hours": 48},
    "simulcast": "one_run",
    "streaming": {"days": 30, "opened_by": "each_airing"}
  }
]
