part of verdicts

proof fn shares_alike(
  seen: State,
  now: State,
  colors: Map<Text, Color>,
  design: Design,
  laid: Layout,
) {
  require seen.has_contrast(design, laid)
  require every scheme in design.schemes {
    every _, name in scheme.glazes {
      colors.has(name) and colors.get(name) == seen.glazes.row(name)?.color
    }
  }

  require every one, one_was in colors {
    every other, other_was in colors {
      (one_was == other_was) == (now.glazes.row(one)?.color == now.glazes.row(other)?.color)
    }
  }

  claim now.has_contrast(design, laid)
}

// If a version's verdict is clean and still holds, it has no clash in the colors of today.
pub proof fn holds_without_clash(verdict: Verdict, now: State, version: Version) {
  require identical(verdict.seen.versions.row(verdict.key), some(version))
  claim if verdict.seen.inspect(version.design, verdict.report.tolerance) returns _
      and verdict.report.faults.is_empty()
      and verdict.holds_in(now) returns true
      and verdict.seen.stock(version.design) returns stock
      and version.design.layout(stock, verdict.report.tolerance) returns laid {
    now.has_contrast(version.design, laid)
  }

  if verdict.seen.inspect(version.design, verdict.report.tolerance) returns _
      and verdict.report.faults.is_empty()
      and verdict.holds_in(now) returns true
      and verdict.seen.stock(version.design) returns stock
      and version.design.layout(stock, verdict.report.tolerance) returns laid {
    shares_alike(verdict.seen, now, verdict.colors, version.design, laid)
  }
}
