// Tests a batch of shapes, and writes what's to be printed about them.
import ./general/general
import ./input/notation
import ./input/stock { Batch, Entry, Stock }
import ./layouts/laying
import ./layouts/room { Room }
import ./output/report { Tally, View }
import ./shapes/geometry { Mirrors }
import ./shapes/shape { Shape }
import ./shortcut/shortcut { Shortcut }
import ./verdict { Limits, Verdict }

pub type Style = lines | pictures | layouts(Room, View)

// A batch's text comes to some 35 KB, but one layout may take megabytes.
pub fn Style.batch_size(self) -> Size {
  match self {
    :lines => 512
    :pictures => 12
    :layouts(_, _) => 1
  }
}

inline fn Style.separator(self) -> Str {
  if self is :pictures { "  " } else { "\t" }
}

inline fn Style.uses_evidence(self, found: Verdict) -> Bool {
  match self {
    :lines => false
    :pictures => true
    :layouts(_, _) => found.patch() is not none
  }
}

pub data Page { text: List<u8> = [], tally: Tally = Tally {} }

pub simd fn page(
  shapes: Stock,
  batch: Batch,
  style: Style,
  mirrors: Mirrors,
  limits: Limits,
) -> Page {
  // Each shape's name is followed by one verdict, which holds of that shape with these mirrors, or
  // by one layout.
  claim before add_name(_, _) { add_name.calls.size == answer_count() }
  claim add_name.calls.size == answer_count()
  claim before report.add_summary(_, found) {
    add_name.calls.size == answer_count() + 1
      and last add_name(_, entry) returned _
      and found.is_earned(entry, mirrors)
  }

  // A picture is of that shape and that verdict.
  claim before report.add_evidence(_, shape, found) {
    last add_name(_, entry) returned _
      and shape == entry.shape()
      and last report.add_summary(_, found) returned _
  }

  // A layout is of that shape in the room that was given, and comes from a checked patch.
  claim before report.add_layout(_, room, shape, laid, _) {
    add_name.calls.size == answer_count() + 1
      and style is :layouts(given, _)
      and room == given
      and last add_name(_, entry) returned _
      and shape == entry.shape()
      and last laying.lay(room, shape, mirrors, shown) returned laid
      and shown.is_sound(shape, mirrors)
  }

  var page = Page {}, shortcuts = Shortcut.new()
  shapes.each_in(batch, entry => {
    add_name(edit page.text, entry)
    match entry {
      :small(bitmap) => {
        found = shortcuts.decide(bitmap, mirrors, limits)
        if not style.uses_evidence(found) {
          page.add_summary(found, style)
        } else {
          shape = bitmap.shape()
          shown = shortcut.with_general_evidence(found, shape, mirrors, limits)
          page.add(shape, shown, style, mirrors)
        }
      }
      :large(shape) => page.add(shape, general.decide(shape, mirrors, limits), style, mirrors)
    }
  })

  page
}

spec fn answer_count() -> Int { report.add_summary.calls.size + report.add_layout.calls.size }

inline fn add_name(edit text: List<u8>, entry: Entry) {
  match entry {
    :small(bitmap) => bitmap.add_line(edit text)
    :large(shape) => text.extend(notation.one_line(shape))
  }
}

fn Page.add(edit self, shape: Shape, found: Verdict, style: Style, mirrors: Mirrors) {
  if style is :layouts(room, view) and found.patch() is some(patch) {
    @text.extend(style.separator())
    laid = laying.lay(room, shape, mirrors, patch)
    return report.add_layout(edit @text, room, shape, laid, view)
  }

  @add_summary(found, style)
  if style is :pictures {
    report.add_evidence(edit @text, shape, found)
    @text.push('\n')
  }
}

fn Page.add_summary(edit self, found: Verdict, style: Style) {
  @tally.add(found)
  @text.extend(style.separator())
  report.add_summary(edit @text, found)
  @text.push('\n')
}
