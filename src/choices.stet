// Which of a design's sizes and schemes a request asks for.
import error
import server/http
import ./design { Design, PanelSize, Scheme }
import ./materials { Name }

pub data Choice { size: Name?, scheme: Name? }
pub Choice is http.Query

pub fn Choice.allows_size(self, size: PanelSize) -> Bool { @size is none or @size == size.name }

pub fn Choice.allows_scheme(self, scheme: Scheme) -> Bool {
  @scheme is none or @scheme == scheme.name
}

// Returns the position of the chosen size, and the chosen scheme, or else the first of each.
pub fn Choice.first_in(self, design: Design) -> (Int, Scheme) {
  size = design.sizes.find_where(size => @allows_size(size)) else fail not_offered()
  scheme = design.schemes.first_where(scheme => @allows_scheme(scheme)) else fail not_offered()
  (size, scheme)
}

pub fn not_offered() -> error.Error { error.not_found("that size or scheme isn't offered") }
