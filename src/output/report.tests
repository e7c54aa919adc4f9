// Returns a verdict in the words that are printed.
pub fn summary_of(verdict: Verdict) -> Text {
  var line = List<u8>()
  add_summary(edit line, verdict)
  line.utf8_lossy()
}
