{"width": 240, "height": 70, "points": [
  {"name": "Central Station", "x": 110, "y": 30, "priority": 9, "text_width": 90, "text_height": 12},
  {"name": "Market Hall", "x": 170, "y": 40, "priority": 6, "text_width": 66, "text_height": 12},
  {"name": "Cathedral", "x": 96, "y": 46, "priority": 5, "text_width": 54, "text_height": 12},
  {"name": "Harbor Front", "x": 215, "y": 28, "priority": 4, "text_width": 72, "text_height": 12},
  {"name": "Mill Lane", "x": 130, "y": 48, "priority": 3, "text_width": 54, "text_height": 12},
  {"name": "University", "x": 200, "y": 56, "priority": 2, "text_width": 60, "text_height": 12},
  {"name": "Ferry Kiosk", "x": 228, "y": 42, "priority": 1, "text_width": 66, "text_height": 12}
]}
