part of report

// Why a row that's in one of the page's sections is on the page.

proof fn nested(whole: Html, part: Html, detail: Html) {
  require shows(whole, part), shows(part, detail)
  claim shows(whole, detail)

  spec (outer, middle, inner) = (whole.text().bytes, part.text().bytes, detail.text().bytes)
  prove every i in 0..outer.size + 1 {
    every j in 0..middle.size + 1 {
      if appears_at(outer, middle, i) and appears_at(middle, inner, j) {
        appears_at(outer, inner, i + j)
      }
    }
  }
}

spec fn joined(parts: [Html]) -> [u8] { parts.flat_map(part => part.text().bytes) }

proof fn in_frame(whole: Html, top: Html, parts: [Html], bottom: Html, at: Int) {
  require 0 <= at < parts.size
  require whole.text().bytes == top.text().bytes + joined(parts) + bottom.text().bytes
  claim shows(whole, parts[at])

  spec part = parts[at].text().bytes
  prove parts == parts[..at] + [parts[at]] + parts[at + 1..]
  prove joined(parts) == joined(parts[..at]) + part + joined(parts[at + 1..])
  prove appears_at(whole.text().bytes, part, top.text().size + joined(parts[..at]).size)
}
