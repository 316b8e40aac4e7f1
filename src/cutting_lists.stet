// Makes cutting lists from a report's counts, with a line for each shape, glaze and side.
import ./choices { Choice }
import ./cutting { Counts }
import ./design { Design, PanelSize, Scheme }
import ./inspection { Report }

pub data CutLine { shape: Text, glaze: Text, mirrored: Bool, whole: Int, border: Int }
pub data CutList { size: Text, scheme: Text, whole: Int, border: Int, pieces: List<CutLine> }

pub fn cut_lists(design: Design, report: Report, choice: Choice) -> List<CutList> {
  require report.counts.size == design.sizes.size

  // Each chosen size and scheme has a list, made from that size's counts, and there's no other.
  claim every each: CutList {
    result.has(each) == any index, size in design.sizes {
      any scheme in design.schemes {
        (choice.size is none or choice.size == size.name)
          and (choice.scheme is none or choice.scheme == scheme.name)
          and each == cut_list(size, scheme, report.counts[index])
      }
    }
  }

  var lists = List<CutList>()
  for index, size in design.sizes {
    for scheme in design.schemes {
      if choice.allows_size(size) and choice.allows_scheme(scheme) {
        lists.push(cut_list(size, scheme, report.counts[index]))
      }
    }
  }

  lists
}

fn cut_list(size: PanelSize, scheme: Scheme, counts: Counts) -> CutList {
  claim result.size == size.name and result.scheme == scheme.name
  claim result.whole == counts.values().sum(each => each.whole)
  claim result.border == counts.values().sum(each => each.border)
  claim every line in result.pieces {
    cutting.by_glaze(counts, scheme.glazes).get((line.shape, line.glaze, line.mirrored))
        is some(count)
      and line.whole == count.whole
      and line.border == count.border
  }

  var pieces = cutting.by_glaze(counts, scheme.glazes).map(((shape, glaze, mirrored), count) => {
    CutLine { shape, glaze, mirrored, whole: count.whole, border: count.border }
  })

  pieces.sort_by(line => (line.shape[..], line.glaze[..], line.mirrored))
  CutList {
    size: size.name,
    scheme: scheme.name,
    whole: pieces.sum(line => line.whole),
    border: pieces.sum(line => line.border),
    pieces,
  }
}
