import ./findings { Fault, Span }

// Draws what a scan found. A formula is in «», and a broken delimiter has a ✗ before it.
pub fn draw(text: Str, spans: [Span], faults: [Fault]) -> Text {
  var marks = List<(Int, Str)>()
  for span in spans {
    marks.push((span.open.start, "«"))
    marks.push((span.close.end, "»"))
  }

  for fault in faults { marks.push((fault.token.start, "✗")) }
  marks.sort_by(mark => mark.0)

  var drawing: Text = text
  for (at, mark) in reverse marks { drawing.insert(at, mark) }
  drawing
}

// The text that a drawing was made from.
pub fn erase(drawing: Str) -> Text { drawing.replace("«", "").replace("»", "").replace("✗", "") }
