{
  "date": "2027-01-06",
  "prices": {
    "cell_size_m": 100,
    "area_tiers": [{"from_km2": 0, "per_km2": 10.00}, {"from_km2": 50, "per_km2": 8.00}],
    "resolution": [{"from_m": 0, "multiplier": 2}, {"from_m": 1, "multiplier": 1}],
    "freshness": [{"from_days": 0, "multiplier": 1.5}, {"from_days": 30, "multiplier": 1}],
    "licenses": {"internal": 1, "publish": 1.25},
    "patch_minimum": 25.00
  },
  "scenes": [
    {
      "id": "january", "date": "2027-01-04", "resolution_m": 0.5,
      "footprint": [[0, 0], [60, 0], [60, 100], [0, 100]],
      "clouds": [[[0, 0], [20, 0], [20, 20], [0, 20]]]
    },
    {
      "id": "october", "date": "2026-10-12", "resolution_m": 1.5,
      "footprint": [[0, 0], [90, 0], [90, 200], [0, 200]],
      "clouds": []
    }
  ],
  "holdings": [
    {"customer": "acme", "polygons": [[[0, 90], [100, 90], [100, 100], [0, 100]]]}
  ],
  "orders": [
    {
      "id": "A-1", "customer": "acme", "license": "internal",
      "earliest": "2026-10-01", "max_resolution_m": 2,
      "polygons": [
        [[0, 0], [100, 0], [100, 100], [0, 100]],
        [[0, 150], [10, 150], [10, 160], [0, 160]]
      ]
    }
  ]
}
