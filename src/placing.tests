const wedge: Outline = [(1, 0), (3, 0), (1, 1)]

// Places the wedge, and returns each copy's corners in millimeters.
fn place(fields: Str) -> Text {
  placement = json.decode<Placement>(`{"shape":"wedge","group":"a",` + fields + "}")
  outlines = placement.outlines(wedge)
  expect outlines.size == placement.count()
  outlines
    .map(corners => corners.map(p => "{F64(p.x) / 1000.0},{F64(p.y) / 1000.0}").join(" "))
    .join("; ")
}

test "a shape is flipped, then turned, then moved" {
  expect place(`"flip":true`) == "1,0 3,0 1,-1"
  expect place(`"turn":45`) == "0.707,0.707 2.121,2.121 0,1.414"
  expect place(`"flip":true,"turn":90,"at":[10,20]`) == "10,21 10,23 11,21"
}

test "copies are turned about a center, mirrored in a line or stepped along" {
  expect place(`"copies":[{"by":"turn","around":[1,0],"count":4}]`)
    == "1,0 3,0 1,1; 1,0 1,2 0,0; 1,0 -1,0 1,-1; 1,0 1,-2 2,0"
  expect place(`"copies":[{"by":"mirror","through":[0,1],"angle":45}]`)
    == "1,0 3,0 1,1; -1,2 -1,4 0,2"
  expect place(`"copies":[{"by":"step","offset":[5,1],"count":3}]`)
    == "1,0 3,0 1,1; 6,1 8,1 6,2; 11,2 13,2 11,3"
}

test "each copying applies to all the copies before it" {
  expect place(`"copies":[{"by":"mirror","angle":0},{"by":"turn","count":2}]`)
    == "1,0 3,0 1,1; 1,0 3,0 1,-1; -1,0 -3,0 -1,-1; -1,0 -3,0 -1,1"
}
