// Tests a batch of shapes, and writes what's to be printed about them.
import ./geometry { Mirrors }
import ./notation
import ./report { Tally }
import ./shape { Shape }
import ./stock { Batch, Stock }
import ./verdict { Limits }

// A batch's text comes to some 50 KB.
pub table Style | separator: Str | batch_size: Size {
  lines         | "\t"           | 768
  pictures      | "  "           | 16
}

pub data Page { text: List<u8> = [], tally: Tally = Tally {} }

pub fn page(shapes: Stock, batch: Batch, style: Style, mirrors: Mirrors, limits: Limits) -> Page {
  var page = Page {}
  shapes.each_in(batch, entry => match entry {
    :small(bitmap) => {
      bitmap.add_line(edit page.text)
      page.add_verdict(bitmap.shape(), style, mirrors, limits)
    }
    :large(shape) => {
      page.text.extend(notation.one_line(shape))
      page.add_verdict(shape, style, mirrors, limits)
    }
  })

  page
}

fn Page.add_verdict(edit self, shape: Shape, style: Style, mirrors: Mirrors, limits: Limits) {
  found = verdict.decide(shape, mirrors, limits)
  @tally.add(found)
  @text.extend("{style.separator}{report.summary(found)}\n")
  if style == :pictures { @text.extend("{report.evidence(shape, found)}\n") }
}
