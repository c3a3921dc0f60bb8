// Tests what labels stand for, on generated sources that mix every kind of line in any order.
import ./assembler { assemble, mistake_in }
import ./instruction { Instruction, Word }
import ./machine { Machine, plain_run }
import ./mark { Mark }
import ./program { Program }

type WordCount = Int where 0 <= it <= 3
type Body = blank | comment | definition | memory | words(WordCount) | load | set | jump | mark

// Line 3's label is `at3`, and a definition there is `is3`. `pick` chooses the names that it uses.
type Line { has_label: Bool, body: Body, pick: u8 }
type Lines = List<Line> where it.size <= 24

// A label can be used anywhere, but a definition only sees the names above it.
type Name = label(Int) | defined(Int)

const spare_words = 100

// A valid source has one `.memory`, above its first word, and no label on a definition. Each mark
// has an instruction to itself.
fn made_valid(drawn: Lines) -> List<Line> {
  var lines = List<Line>(), has_memory = false, is_marked = false
  for line in drawn + [Line { has_label: false, body: :memory, pick: 0 }] {
    if line.body is :memory and has_memory { continue }
    if line.body is :mark and is_marked { continue }
    is_marked = line.body is :mark or (is_marked and not line.is_instruction())
    if line.body is :words(1..=3) and not has_memory {
      lines.push(Line { has_label: false, body: :memory, pick: line.pick })
    }

    has_memory = has_memory or line.body is :memory | :words(1..=3)
    lines.push(Line { ..line, has_label: line.has_label and line.body is not :definition })
  }

  if is_marked { lines.push(Line { has_label: false, body: :set, pick: 0 }) }
  lines
}

// Returns the name that's used by one operand of a line, or none if it can't see any.
fn used_name(lines: [Line], at: Int, operand: Int) -> Name? {
  var names = List<Name>()
  for i, line in if lines[at].body is :definition { lines[..at] } else { lines } {
    if line.has_label { names.push(:label(i)) }
    if line.body is :definition { names.push(:defined(i)) }
  }

  if names.is_empty() { return none }
  names[(Int(lines[at].pick) + operand) % names.size]
}

fn operand_text(lines: [Line], at: Int, operand: Int = 0) -> Text {
  match used_name(lines, at, operand) {
    some(:label(i)) => "at{i}"
    some(:defined(i)) => "is{i}"
    none => "0"
  }
}

fn source_of(lines: [Line]) -> Text {
  var source = ""
  for at, line in lines {
    if line.has_label { source.add("at{at}: ") }
    operand = operand_text(lines, at)
    source.add(match line.body {
      :blank => ""
      :comment => "; .words 1, 2"
      :definition => "is{at} = {operand} + 1"
      :memory => ".memory {operand} + {spare_words}"
      :words(count) => ".words " + List.filled_by(count, i => operand_text(lines, at, i)).join(", ")
      :load => "load r1, [r2 + {operand}]"
      :set => "set r1, {operand}"
      :jump => "jump {operand}"
      :mark => ".lookup at{line.pick}, r1"  // A label may have the same name.
    })

    source.add("\n")
  }

  source
}

fn Line.is_instruction(self) -> Bool { @body is :load | :set | :jump }

fn Line.word_count(self) -> Int {
  if @body is :words(count) { count } else { 0 }
}

// Looks down from the label for the line that it names, and counts what's above that line.
fn label_value(lines: [Line], at: Int) -> Int {
  for named in at..lines.size {
    if lines[named].body is :words(_) { return lines[..named].sum(line => line.word_count()) }
    if lines[named].is_instruction() { return lines[..named].count(line => line.is_instruction()) }
  }

  lines.count(line => line.is_instruction())
}

fn operand_value(lines: [Line], at: Int, operand: Int = 0) -> Word {
  match used_name(lines, at, operand) {
    some(:label(i)) => Word(label_value(lines, i))
    some(:defined(i)) => operand_value(lines, i) + 1
    none => 0
  }
}

fn program_of(lines: [Line]) -> Program {
  var code = List<Instruction>(), words = List<Word>(), marks = List<Mark>(), memory_size = 0
  for at, line in lines {
    constant = operand_value(lines, at)
    match line.body {
      :blank | :comment | :definition => {}
      :memory => memory_size = Int(constant) + spare_words
      :words(count) => for i in 0..count { words.push(operand_value(lines, at, i)) }
      :load => code.push(Instruction { operation: :load, subject: 1, left: 2, constant })
      :set => code.push(Instruction { operation: :add, subject: 1, constant })
      :jump => code.push(Instruction { operation: :beq, constant })
      :mark => marks.push(Mark { position: code.size, begins: :lookup("at{line.pick}", 1) })
    }
  }

  Program { code, memory_size, words, marks }
}

// A defined name is a plain number, even if it comes from a label on data.
fn jumps_to_data(lines: [Line], at: Int) -> Bool {
  if lines[at].body is not :jump { return false }
  some(:label(i)) = used_name(lines, at, 0) else return false
  named = lines[i..].first_where(line => line.is_instruction() or line.body is :words(_))
  named?.body is some(:words(_))
}

test "a label is the place of the line that it names, but a jump can't use one on data" (
  drawn: Lines,
) {
  var lines = made_valid(drawn)

  // Each jump to data is refused in turn, and gives way to another use of the same label.
  for at in 0..lines.size {
    if not jumps_to_data(lines, at) { continue }
    expect mistake_in(source_of(lines)) == (at + 1, :branch_to_data)
    lines[at].body = :set
  }

  expect assemble(source_of(lines)) == program_of(lines)
}

// The next tests know nothing of addresses or positions. They only run the program.
type Words = List<Word> where it.size <= 8
type Piece = instruction | unnamed(Words) | named(first: Word, rest: Words, gap: Gap)
type Pieces = List<Piece> where it.size <= 12

// What comes between a label and its data.
type Gap = nothing | new_line | comment | label | definition

fn words_line(words: [Word]) -> Text { ".words " + words.map(word => "{word}").join(", ") }

fn piece_text(at: Int, piece: Piece) -> Text {
  match piece {
    :instruction => "code{at}: add r2, r2, 1"
    :unnamed(words) => words_line(words)
    :named(first, rest, gap) => {
      between = match gap {
        :nothing => ""
        :new_line => "\n\n"
        :comment => "\n; halt r0\n"
        :label => "\nalso{at}:\n"
        :definition => "\nsame{at} = data{at}\n"
      }

      "data{at}:{between}{words_line([first] + rest)}"
    }
  }
}

test "a load from a label gives the first word that was written there" (pieces: Pieces, place: u8) {
  for at, piece in pieces {
    :named(first, _, _) = piece else continue
    var texts = List.filled_by(pieces.size, i => piece_text(i, pieces[i]))
    texts.insert(Int(place) % (texts.size + 1), "load r1, [data{at}]\nhalt r1")
    assembled = assemble(".memory 128\n" + texts.join("\n"))
    expect plain_run(Machine.new(assembled), assembled.code, 99).0 == :halted(first)
  }
}

test "a branch to a label goes on from where that was written, or is refused" (pieces: Pieces) {
  taken = each("jump", "beq r0, r0,", "bne r0, r1,", "blt r0, r1,", "bge r1, r0,")
  (before, after) = each(("", ""), ("", " + 0"), ("start+", ""), ("1 + ", " + -1"))
  body = List.filled_by(pieces.size, i => piece_text(i, pieces[i])).join("\n")
  for at, piece in pieces {
    if piece is :unnamed(_) { continue }
    label = if piece is :instruction { "code{at}" } else { "data{at}" }
    source = ".memory 128\nstart: set r1, 1\n{taken} {before}{label}{after}\n{body}\nhalt r2"
    if mistake_in(source) is some(mistake) {
      expect mistake == (3, :branch_to_data) and piece is not :instruction
      continue
    }

    assembled = assemble(source)
    additions_below = Word(pieces[at..].count(below => below is :instruction))
    expect plain_run(Machine.new(assembled), assembled.code, 99).0 == :halted(additions_below)
  }
}
