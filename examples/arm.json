{
  "name": "arm",
  "outline": [[0, 0], [14.645, -14.645], [35.355, -14.645], [50, 0], [35.355, 14.645], [14.645, 14.645]]
}
