{
  "date": "2027-01-06",
  "prices": {
    "cell_size_m": 1000,
    "area_tiers": [{"from_km2": 0, "per_km2": 10.00}],
    "resolution": [{"from_m": 0, "multiplier": 1}],
    "freshness": [{"from_days": 0, "multiplier": 1}],
    "licenses": {"internal": 1, "publish": 2},
    "patch_minimum": 0
  },
  "scenes": [
    {
      "id": "january", "date": "2027-01-04", "resolution_m": 1,
      "footprint": [[0, 0], [9, 0], [9, 9], [0, 9]],
      "clouds": []
    }
  ],
  "holdings": [
    {
      "customer": "acme", "polygons": [[[0, 0], [3, 0], [3, 1], [0, 1]]],
      "image": {"scene": "january", "date": "2027-01-04", "resolution_m": 1, "license": "internal"}
    }
  ],
  "orders": [
    {
      "id": "A-2", "customer": "acme", "license": "publish",
      "polygons": [[[0, 0], [5, 0], [5, 1], [0, 1]]]
    }
  ]
}
