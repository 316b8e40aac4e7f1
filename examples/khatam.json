{
  "name": "khatam",
  "outline": [
    [50, 0], [35.355, 14.645], [35.355, 35.355], [14.645, 35.355],
    [0, 50], [-14.645, 35.355], [-35.355, 35.355], [-35.355, 14.645],
    [-50, 0], [-35.355, -14.645], [-35.355, -35.355], [-14.645, -35.355],
    [0, -50], [14.645, -35.355], [35.355, -35.355], [35.355, -14.645]
  ]
}
