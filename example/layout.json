{
  "width": 1850000,
  "height": 1500000,
  "panels": [
    {"name": "A", "x": 0, "y": 0, "width": 920000, "height": 1450000},
    {
      "name": "B", "x": 925000, "y": 0, "width": 925000, "height": 1500000, "rotation": 90,
      "panels": [
        {"name": "1", "x": 0, "y": 0, "width": 745000, "height": 925000},
        {"name": "2", "x": 755000, "y": 0, "width": 745000, "height": 925000}
      ]
    }
  ]
}
