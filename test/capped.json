{"cell_size": 10, "rate_count": 2, "products": [{"name": "urea", "max_rate": 100}],
 "zones": [{"rates": {"urea": 125}, "outline": [[0, 0], [40, 0], [40, 10], [0, 10]]}],
 "excluded": []}
