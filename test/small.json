{
  "cell_size": 2.5,
  "rate_count": 4,
  "products": [
    {"name": "urea", "max_rate": 200, "rate_step": 10, "bag_kg": 600},
    {"name": "potash", "max_rate": 90}
  ],
  "zones": [
    {"name": "hill", "rates": {"urea": 160}, "outline": [[-1, 0], [9, 0], [9, 5], [-1, 5]]},
    {"rates": {"potash": 60, "urea": 0}, "outline": [[0, 0], [4.01, 0], [0, 6]]}
  ],
  "excluded": [{"name": "ditch", "outline": [[0, 1], [1, 1], [1, 2]]}]
}
