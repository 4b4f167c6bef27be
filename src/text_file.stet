// What scripts and rotas share: their line endings, their comments and how a mistake is placed.

pub data Mistake { line_number: Int, message: Text }

// A mistake whose line isn't known yet.
pub data Problem { message: Text }

pub fn Problem.on_line(self, line_number: Int) -> Mistake {
  Mistake { line_number, message: @message }
}

// The lines, without their comments. LF, CR LF and a lone CR each end one.
pub fn lines(text: Str) -> List<Str> {
  var found = List<Str>()
  for piece in text.trim_prefix("\u{feff}").split('\n') {
    for line in piece.trim_suffix("\r").split('\r') { found.push(line.cut('#').0) }
  }

  found
}
