// Tests a batch of shapes, and writes what's to be printed about them.
import ./geometry { Mirrors }
import ./notation
import ./rings
import ./report { Tally }
import ./shape { Shape }
import ./shortcut { Shortcut }
import ./stock { Batch, Entry, Stock }
import ./verdict { Limits, Verdict }

// A batch's text comes to some 35 KB.
pub table Style | separator: Str | batch_size: Size {
  lines         | "\t"           | 512
  pictures      | "  "           | 12
}

pub data Page { text: List<u8> = [], tally: Tally = Tally {} }

pub simd fn page(
  shapes: Stock,
  batch: Batch,
  style: Style,
  mirrors: Mirrors,
  limits: Limits,
) -> Page {
  // Each shape's name is followed by one verdict, which holds of that shape with these mirrors.
  claim before add_name(_, _) { add_name.calls.size == report.add_summary.calls.size }
  claim add_name.calls.size == report.add_summary.calls.size
  claim before report.add_summary(_, found) {
    add_name.calls.size == report.add_summary.calls.size + 1
      and last add_name(_, entry) returned _
      and is_earned(found, entry, mirrors)
  }

  // A picture is of that shape and that verdict.
  claim before report.add_evidence(_, shape, found) {
    last add_name(_, entry) returned _
      and shape == shape_of(entry)
      and last report.add_summary(_, found) returned _
  }

  var page = Page {}, quick = Shortcut.new()
  shapes.each_in(batch, entry => {
    add_name(edit page.text, entry)
    match entry {
      :small(bitmap) => {
        found = quick.decide(bitmap, mirrors, limits)
        if style == :lines {
          page.add_summary(found, style)
        } else {
          shape = bitmap.shape()
          page.add(shape, shortcut.with_usual_evidence(found, shape, mirrors, limits), style)
        }
      }
      :large(shape) => page.add(shape, verdict.decide(shape, mirrors, limits), style)
    }
  })

  page
}

spec fn shape_of(entry: Entry) -> Shape {
  match entry {
    :small(bitmap) => bitmap.shape()
    :large(shape) => shape
  }
}

// Its evidence has been checked, and it's only "cannot tile" if the next ring was searched in vain.
spec fn is_earned(found: Verdict, entry: Entry, mirrors: Mirrors) -> Bool {
  found.is_sound(shape_of(entry), mirrors)
    and if found is :cannot_tile(deepest) {
      match entry {
        :small(bitmap) => shortcut.was_exhausted(bitmap, mirrors, deepest.depth + 1)
        :large(shape) => rings.find_surround(shape, mirrors, deepest.depth + 1, _) returned none
      }
    }
}

inline fn add_name(edit text: List<u8>, entry: Entry) {
  match entry {
    :small(bitmap) => bitmap.add_line(edit text)
    :large(shape) => text.extend(notation.one_line(shape))
  }
}

fn Page.add(edit self, shape: Shape, found: Verdict, style: Style) {
  @add_summary(found, style)
  if style == :pictures {
    report.add_evidence(edit @text, shape, found)
    @text.push('\n')
  }
}

fn Page.add_summary(edit self, found: Verdict, style: Style) {
  @tally.add(found)
  @text.extend(style.separator)
  report.add_summary(edit @text, found)
  @text.push('\n')
}
