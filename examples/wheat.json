{
  "cell_size": 12,
  "rate_count": 4,
  "products": [
    {"name": "urea", "max_rate": 200, "rate_step": 10, "bag_kg": 25},
    {"name": "potash", "max_rate": 120}
  ],
  "zones": [
    {"name": "whole field", "rates": {"urea": 150, "potash": 60},
     "outline": [[0, 0], [360, 0], [360, 96], [0, 96]]},
    {"name": "sandy rise", "rates": {"urea": 90, "potash": 110},
     "outline": [[0, 30], [95.5, 42], [130, 96], [0, 96]]},
    {"name": "deep loam", "rates": {"urea": 220},
     "outline": [[250, 0], [360, 0], [360, 80], [290, 62]]}
  ],
  "excluded": [
    {"name": "brook", "outline": [[170, -5], [176, -5], [215, 101], [209, 101]]}
  ]
}
