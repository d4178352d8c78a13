{
  "cell_size": 20,
  "rate_count": 3,
  "tramline": [[100, 200], [140, 230]],
  "products": [
    {"name": "urea", "max_rate": 180, "rate_step": 10, "bag_kg": 25},
    {"name": "potash", "max_rate": 100, "rate_step": 20}
  ],
  "zones": [
    {"rates": {"urea": 120, "potash": 60},
     "outline": [[93.04, 176.03], [172.96, 235.97], [133.99, 287.93], [54.07, 227.99]]},
    {"rates": {"urea": 220},
     "outline": [[126, 232], [157.96, 255.97], [133.99, 287.93], [102.03, 263.96]]}
  ],
  "excluded": [
    {"name": "brook", "outline": [[88, 166], [184, 238], [178.03, 245.96], [82.03, 173.96]]},
    {"name": "well", "outline": [[67.6, 223.2], [70.8, 225.6], [68.4, 228.8], [65.2, 226.4]]}
  ]
}
