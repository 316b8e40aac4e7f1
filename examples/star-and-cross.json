{
  "title": "Star and cross",
  "repeat": {"width": 100, "height": 100},
  "placements": [
    {"shape": "khatam", "group": "star", "copies": [{"by": "turn", "around": [50, 50], "count": 4}]},
    {"shape": "arm", "group": "across", "at": [50, 50], "copies": [{"by": "mirror", "through": [50, 0], "angle": 90}]},
    {"shape": "arm", "group": "upright", "at": [50, 50], "turn": 90, "copies": [{"by": "mirror", "through": [0, 50], "angle": 0}]}
  ],
  "contrast": [["star", "across"], ["star", "upright"], ["across", "upright"]],
  "sizes": [
    {"name": "table", "width": 600, "height": 400},
    {"name": "fountain", "width": 1250, "height": 2000, "from": [-25, 0]}
  ],
  "schemes": [
    {"name": "fez", "glazes": {"star": "white", "across": "cobalt", "upright": "green"}},
    {"name": "desert", "glazes": {"star": "honey", "across": "white", "upright": "green"}}
  ]
}
