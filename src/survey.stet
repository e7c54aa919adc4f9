// Tests a batch of shapes, and writes what's to be printed about them.
import ./geometry { Mirrors }
import ./notation
import ./report { Tally }
import ./shape { Shape }
import ./shortcut { Shortcut }
import ./stock { Batch, Stock }
import ./verdict { Limits, Verdict }

// A batch's text comes to some 35 KB.
pub table Style | separator: Str | batch_size: Size {
  lines         | "\t"           | 512
  pictures      | "  "           | 12
}

pub data Page { text: List<u8> = [], tally: Tally = Tally {} }

pub simd fn page(
  shapes: Stock,
  batch: Batch,
  style: Style,
  mirrors: Mirrors,
  limits: Limits,
) -> Page {
  var page = Page {}, quick = Shortcut.new()
  shapes.each_in(batch, entry => match entry {
    :small(bitmap) => {
      bitmap.add_line(edit page.text)
      match take quick.decide(bitmap, mirrors, limits) {
        some(found) if style == :lines => page.add_summary(found, style)
        some(found) => {
          shape = bitmap.shape()
          page.add(shape, shortcut.with_usual_evidence(found, shape, mirrors, limits), style)
        }
        none => {
          shape = bitmap.shape()
          page.add(shape, verdict.decide(shape, mirrors, limits), style)
        }
      }
    }
    :large(shape) => {
      page.text.extend(notation.one_line(shape))
      page.add(shape, verdict.decide(shape, mirrors, limits), style)
    }
  })

  page
}

fn Page.add(edit self, shape: Shape, found: Verdict, style: Style) {
  @add_summary(found, style)
  if style == :pictures {
    report.add_evidence(edit @text, shape, found)
    @text.push('\n')
  }
}

fn Page.add_summary(edit self, found: Verdict, style: Style) {
  @tally.add(found)
  @text.extend(style.separator)
  report.add_summary(edit @text, found)
  @text.push('\n')
}
