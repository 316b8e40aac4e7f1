part of corrections

spec fn is_at_risk(
  design: Design,
  first: Name,
  second: Name,
  glaze: Text,
  twins: Set<Text>,
) -> Bool {
  any scheme in design.schemes {
    scheme.glazes.get(first) is some(one)
      and scheme.glazes.get(second) is some(other)
      and ((one == glaze and twins.has(other)) or (other == glaze and twins.has(one)))
  }
}

spec fn are_at_risk(pairs: [(Name, Name)], design: Design, glaze: Text, twins: Set<Text>) -> Bool {
  (every pair in pairs {
    design.contrast.has(pair) and is_at_risk(design, pair.0, pair.1, glaze, twins)
  })
    and every pair in design.contrast {
      if is_at_risk(design, pair.0, pair.1, glaze, twins) { pairs.has(pair) }
    }
}

// It's enough to look for contacts between the pairs that are at risk.
proof fn just_those_matter(
  design: Design,
  laid: Layout,
  glaze: Text,
  twins: Set<Text>,
  pairs: [(Name, Name)],
  contacts: [Contact],
) {
  require are_at_risk(pairs, design, glaze, twins)
  require every first: Text {
    every second: Text {
      touching.is_listed(contacts, first, second)
        == touching.must_differ(laid, pairs, first, second)
    }
  }

  claim (contacts.size > 0) == lies_by_twin(design, laid, glaze, twins)

  if contacts.first() is some(contact) {
    prove touching.is_listed(contacts, contact.groups.0, contact.groups.1)
    prove any pair in pairs { touching.must_differ(laid, design.contrast, pair.0, pair.1) }
    prove lies_by_twin(design, laid, glaze, twins)
  }
}

proof fn same_twins(
  state: State,
  key: VersionKey,
  tolerance: Tolerance,
  glaze: Text,
  one: Set<Text>,
  other: Set<Text>,
) {
  claim if one == other and keeps_apart(state, key, tolerance, glaze, other) {
    keeps_apart(state, key, tolerance, glaze, one)
  }
}

spec fn Correction.leads(self, before: State, after: State) -> Bool {
  every name: Text {
    after.glazes.row(name)?.color
      == if name == @glaze and before.glazes.row(name) is not none {
        @color
      } else {
        before.glazes.row(name)?.color
      }
  }
}

// A glaze that lies by none of its new twins can take their color.
proof fn no_twin_no_clash(
  correction: Correction,
  before: State,
  after: State,
  design: Design,
  laid: Layout,
) {
  require correction.leads(before, after) and before.has_contrast(design, laid)
  require every name: Text {
    if design.needs(Material { kind: :glaze, name: correction.glaze })
        and correction.is_twin(before, name) {
      correction.twins.has(name)
        and not lies_by_twin(design, laid, correction.glaze, correction.twins)
    }
  }

  claim after.has_contrast(design, laid)

  prove every scheme in design.schemes {
    every _, name in scheme.glazes { design.needs(Material { kind: :glaze, name }) }
  }
}

pub proof fn stays_apart(correction: Correction, before: State, after: State, key: VersionKey) {
  require correction.is_cleared_in(before) and correction.leads(before, after)
  claim if before.published.row(key) is some(listing)
      and before.versions.row(key) is some(version)
      and identical(correction.seen(key, before).versions.row(key), some(version))
      and correction.seen(key, before).stock(version.design) returns stock
      and version.design.layout(stock, listing.report.tolerance) returns laid
      and before.has_contrast(version.design, laid) {
    after.has_contrast(version.design, laid)
  }

  if before.published.row(key) is some(listing)
      and before.versions.row(key) is some(version)
      and identical(correction.seen(key, before).versions.row(key), some(version))
      and correction.seen(key, before).stock(version.design) returns stock
      and version.design.layout(stock, listing.report.tolerance) returns laid
      and before.has_contrast(version.design, laid) {
    no_twin_no_clash(correction, before, after, version.design, laid)
  }
}
