part of report

// Why a row that's in one of the page's sections is on the page.

proof fn nested(whole: Html, part: Html, detail: Html) {
  require shows(whole, part), shows(part, detail)
  claim shows(whole, detail)
}

spec fn joined(parts: [Html]) -> [u8] { parts.flat_map(part => part.text().bytes) }

proof fn in_frame(whole: Html, top: Html, parts: [Html], bottom: Html, at: Int) {
  require 0 <= at < parts.size
  require whole.text().bytes == top.text().bytes + joined(parts) + bottom.text().bytes
  claim shows(whole, parts[at])

  prove parts == parts[..at] + [parts[at]] + parts[at + 1..]
}
