{
  "hourly_rate": 75,
  "models": {
    "Wrobel 3": {
      "open_minutes": 5,
      "close_minutes": 10,
      "parts": {
        "back": {"remove_minutes": 1, "fit_minutes": 1},
        "screen": {"remove_minutes": 15, "fit_minutes": 15},
        "battery": {"remove_minutes": 2, "fit_minutes": 2},
        "camera": {"remove_minutes": 5, "fit_minutes": 5},
        "port": {"remove_minutes": 20, "fit_minutes": 25},
        "board": {"remove_minutes": 15, "fit_minutes": 15}
      }
    },
    "Wrobel 4": {
      "open_minutes": 5,
      "close_minutes": 10,
      "parts": {
        "back": {"remove_minutes": 1, "fit_minutes": 1},
        "screen": {"remove_minutes": 15, "fit_minutes": 15},
        "battery": {"remove_minutes": 2, "fit_minutes": 2},
        "camera": {"remove_minutes": 5, "fit_minutes": 5},
        "port": {"remove_minutes": 20, "fit_minutes": 25},
        "board": {"remove_minutes": 15, "fit_minutes": 15}
      }
    },
    "Sokol 8": {
      "open_minutes": 10,
      "close_minutes": 15,
      "parts": {
        "back": {"remove_minutes": 8, "fit_minutes": 8},
        "screen": {"remove_minutes": 20, "fit_minutes": 20},
        "battery": {"remove_minutes": 12, "fit_minutes": 8, "destroys": ["back"]},
        "camera": {"remove_minutes": 6, "fit_minutes": 6},
        "port": {"remove_minutes": 15, "fit_minutes": 15},
        "board": {"remove_minutes": 20, "fit_minutes": 25}
      }
    },
    "Sokol 8 Plus": {
      "open_minutes": 10,
      "close_minutes": 15,
      "parts": {
        "back": {"remove_minutes": 8, "fit_minutes": 8},
        "screen": {"remove_minutes": 20, "fit_minutes": 20},
        "battery": {"remove_minutes": 12, "fit_minutes": 8, "destroys": ["back"]},
        "camera": {"remove_minutes": 6, "fit_minutes": 6},
        "port": {"remove_minutes": 15, "fit_minutes": 15},
        "board": {"remove_minutes": 20, "fit_minutes": 25}
      }
    },
    "Orzel X": {
      "open_minutes": 15,
      "close_minutes": 20,
      "parts": {
        "back": {"remove_minutes": 25, "fit_minutes": 15, "destroys": ["back"]},
        "screen": {"remove_minutes": 20, "fit_minutes": 20},
        "coil": {"remove_minutes": 10, "fit_minutes": 10, "destroys": ["back"]},
        "battery": {"remove_minutes": 15, "fit_minutes": 10, "destroys": ["coil", "back"]},
        "camera": {"remove_minutes": 10, "fit_minutes": 10},
        "port": {"remove_minutes": 20, "fit_minutes": 20, "destroys": ["screen"]},
        "board": {"remove_minutes": 30, "fit_minutes": 35}
      }
    },
    "Orzel X Pro": {
      "open_minutes": 15,
      "close_minutes": 20,
      "parts": {
        "back": {"remove_minutes": 25, "fit_minutes": 15, "destroys": ["back"]},
        "screen": {"remove_minutes": 20, "fit_minutes": 20},
        "coil": {"remove_minutes": 10, "fit_minutes": 10, "destroys": ["back"]},
        "battery": {"remove_minutes": 15, "fit_minutes": 10, "destroys": ["coil", "back"]},
        "camera": {"remove_minutes": 10, "fit_minutes": 10},
        "port": {"remove_minutes": 20, "fit_minutes": 20, "destroys": ["screen"]},
        "board": {"remove_minutes": 30, "fit_minutes": 35}
      }
    }
  },
  "spares": [
    {"model": "Wrobel 4", "part": "screen", "price": 139},
    {"model": "Wrobel 4", "part": "battery", "price": 39},
    {"model": "Sokol 8", "part": "back", "price": 29},
    {"model": "Sokol 8 Plus", "part": "back", "price": 35},
    {"model": "Sokol 8", "part": "battery", "price": 65},
    {"model": "Sokol 8", "part": "port", "price": 24.5},
    {"model": "Sokol 8", "part": "screen", "price": 249, "stock": 1},
    {"model": "Orzel X", "part": "back", "price": 79},
    {"model": "Orzel X Pro", "part": "back", "price": 99},
    {"model": "Orzel X", "part": "coil", "price": 45, "stock": 2},
    {"model": "Orzel X", "part": "screen", "price": 690, "stock": 1}
  ]
}
