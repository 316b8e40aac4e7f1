import ./cutting { Count, Kind }
import ./samples { design_of }

test "a list that wouldn't agree with the saved counts is refused" {
  design = design_of(samples.star_and_cross)
  (laid, size) = (design.layout(samples.stock(), 0.5), design.sizes[0])
  var counts = copy inspection.inspect(design, samples.stock(), 0.5).counts[0]
  expect tiles_of(laid, size, counts).size == 20

  // An earlier release may have taken the star for lopsided, or left out some of its pieces.
  plain: Kind = ("khatam", "star", false)
  mirrored: Kind = ("khatam", "star", true)
  match each(0..4) {
    0 => counts[mirrored] = counts.swap_remove(plain) else panic("stars")
    1 => counts[mirrored] = Count { border: 1 }
    2 => counts[plain] = Count { whole: 15, border: 19 }
    else => _ = counts.swap_remove(plain)
  }

  expect tiles_of(laid, size, counts) fails error.Error { status: 409, .. }
}
