{
  "name": "Deep Winter",
  "mods": [
    {"name": "snow", "source": "snow"},
    {"name": "tall-pines", "source": "tall-pines", "optional": true},
    {"name": "aurora", "source": "aurora", "optional": true},
    {"name": "blizzard", "source": "blizzard"}
  ]
}
