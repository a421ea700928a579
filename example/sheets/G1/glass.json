{"width": 1850000, "height": 1500000}
