// Tests where lines end, on generated sources that have CRs anywhere.
import ./assembler { assemble, mistake_in }

table Piece   | text: Str {
  instruction | "add r1, r1, 2"
  words       | ".words 7"
  comment     | "; é"
  space       | " "
  tab         | "\t"
  form_feed   | "\u{c}"
  cr          | "\r"
  lf          | "\n"
  cr_lf       | "\r\n"
}

type Pieces = List<Piece> where it.size <= 12

fn source_of(pieces: [Piece]) -> Text { ".memory 16\n" + pieces.map(piece => piece.text).join("") }

test "an accepted source means what's shown by an editor that breaks lines at CRs" (
  pieces: Pieces,
) {
  source = source_of(pieces)
  assembled = assemble(source) catch _ { return }
  expect assembled == assemble(source.replace("\r", "\n"))
}

// The first line that has text, then a CR, and then more text.
fn first_broken_line(pieces: [Piece]) -> Int? {
  var line_number = 2, has_text = false, has_cr_after_text = false
  for piece in pieces {
    match piece {
      :instruction | :words | :comment if has_cr_after_text => return line_number
      :instruction | :words | :comment => has_text = true
      :space | :tab | :form_feed => {}
      :cr => has_cr_after_text = has_text
      :lf | :cr_lf => {
        line_number += 1
        (has_text, has_cr_after_text) = (false, false)
      }
    }
  }

  none
}

test "the first CR inside a line is refused, and any other CR is a space" (pieces: Pieces) {
  source = source_of(pieces)
  if first_broken_line(pieces) is some(line_number) {
    expect mistake_in(source) == (line_number, :cr_inside_line)
    return
  }

  spaced = source.replace("\r", " ")
  expect mistake_in(source) == mistake_in(spaced)
  if mistake_in(source) is none { expect assemble(source) == assemble(spaced) }
}

test "a CR inside a line is named ahead of any other mistake" {
  mistaken = each("2nd: halt r0", "a = b", "fly r1", "jump hidden")
  expect mistake_in("{mistaken}\n;\rhidden: halt r0\nhalt\rr0") == (2, :cr_inside_line)
}

test "a byte-order mark isn't text before a CR" {
  expect assemble("\u{feff}\rhalt r0") == assemble("halt r0")
}
