// Tests where lines end, on generated sources that have CRs anywhere.
import ./assembler { assemble }

table Piece   | text: Str {
  instruction | "add r1, r1, 2"
  words       | ".words 7"
  comment     | "; é"
  space       | " "
  tab         | "\t"
  form_feed   | "\u{c}"
  cr          | "\r"
  lf          | "\n"
  cr_lf       | "\r\n"
}

type Pieces = List<Piece> where it.size <= 12

fn source_of(pieces: [Piece]) -> Text { ".memory 16\n" + pieces.map(piece => piece.text).join("") }

test "an accepted source means what's shown by an editor that breaks lines at CRs" (
  pieces: Pieces,
) {
  source = source_of(pieces)
  assembled = assemble(source) catch _ { return }
  expect assembled == assemble(source.replace("\r", "\n"))
}
