import ./samples { design_of, edited }

fn refusal(text: Str) -> Text {
  _ = design_of(text) catch e { return "{e}" }
  "accepted"
}

test "a design has to agree with itself" {
  expect refusal(samples.star_and_cross) == "accepted"
  expect refusal(edited(`["star", "across"]`, `["star", "acros"]`)).contains("contrast")
  expect refusal(edited(`"star": "honey", `, "")).contains("schemes")
  expect refusal(edited(`"star": "honey"`, `"star": "honey", "rim": "honey"`)).contains("schemes")
  expect refusal(edited("desert", "fez")).contains("different names")
  expect refusal(edited("fountain", "table")).contains("different names")
}

test "copies can't multiply past the limit" {
  many = `"count": 64}, {"by": "turn", "count": 64}`
  expect refusal(edited(`"count": 4}`, many)).contains("2,000 pieces")
}
