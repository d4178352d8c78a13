{
  "cell_size": 20,
  "rate_count": 3,
  "products": [{"name": "urea", "max_rate": 180, "rate_step": 10, "bag_kg": 25}],
  "zones": [
    {"name": "paddock", "rates": {"urea": 120}, "outline": [[0, 0], [160, 0], [160, 60], [0, 60]]},
    {"name": "loam", "rates": {"urea": 200}, "outline": [[100, 0], [160, 0], [160, 60], [100, 60]]}
  ],
  "excluded": [{"name": "brook", "outline": [[45, 0], [49, 0], [69, 60], [65, 60]]}]
}
