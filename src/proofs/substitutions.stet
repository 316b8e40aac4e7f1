part of substitutions

// A coloring that keeps the contacts apart still does once it's written as a scheme.
proof fn stays_workable(
  state: State,
  laid: Layout,
  marked: Contrasts,
  contacts: [Contact],
  scheme: Scheme,
  current: Coloring,
  coloring: Coloring,
  proposal: Scheme,
) {
  require every first: Text {
    every second: Text {
      if touching.must_differ(laid, marked, first, second) {
        touching.is_listed(contacts, first, second)
      }
    }
  }

  require recolor.has_contrast(coloring, current, contacts)
  require every group, glaze in scheme.glazes { current.get(group)?.glaze == glaze }
  require proposal.name == scheme.name
  require every group: Name { proposal.glazes.has(group) == scheme.glazes.has(group) }
  require every group, glaze in proposal.glazes {
    coloring.get(group) is some(swatch)
      and swatch.glaze == glaze
      and is_in_stock(state, glaze)
      and state.glazes.row(glaze)?.color == swatch.color
  }

  claim is_workable(state, laid, marked, scheme, proposal)
}
