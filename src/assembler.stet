// Turns assembly text into a byte program. README.md describes the syntax.
import ./instruction { Instruction, Operation, Register, Word }
import ./mark { KindName, Mark, Work }
import ./name { is_name, register_number }
import ./program { MemorySize, Program }

pub table Problem   | message: LogLine {
  unknown_operation | "there is no such operation"
  operand_count     | "this has the wrong number of operands"
  not_a_register    | "expected a register from r0 to r15"
  not_a_constant    | "expected a defined name, or a number that fits in 32 bits"
  not_an_address    | "expected an address in brackets"
  extra_register    | "this adds up too many registers"
  writes_r0         | "r0 is always zero, and can't be written"
  bad_name          | "a name has letters, digits and _, and can't look like a number or a register"
  repeated_name     | "this name is already defined"
  bad_memory_size   | "memory's size is given once, and is at most 16777216 words"
  too_much_data     | "the data doesn't fit in the .memory that was given above it"
  second_mark       | "the next instruction already has a mark"
  nothing_to_mark   | "there is no instruction below this mark"
  branch_to_data    | "a label in this target names data, and not an instruction"
  cr_inside_line    | "this line has a CR in the middle, but lines end with LF or CR LF"
}

pub data Mistake { line_number: Int, problem: Problem }

// What a name stands for.
type Symbol { number: Word, is_data_label: Bool = false }
type Names = Map<Text, Symbol>

// An instruction or a directive, without its label and comment.
type Statement { line_number: Int, verb: Str, operands: List<Str> }

// A `name = constant` line, or a label.
type Definition { line_number: Int, name: Str, meaning: Meaning }
type Meaning = constant(Str) | place(index: Size)

// A source's lines, before any name has a value.
type Outline {
  definitions: List<Definition> = [],
  statements: List<Statement> = [],

  // What a label can stand for, in the source's order: each instruction's position, the address at
  // which each `.words` line begins, and lastly the position past the code.
  places: List<Symbol> = [],
  code_size: Size = 0,
}

// The registers and constants of an operand such as `r1 + r2 + table`.
type Sum { registers: List<Register>, constant: Word }

pub fn assemble(source: Str) -> Program {
  // A label's value depends on the lines below it, so no name is defined until all have been read.
  outline = Outline.parse(source)
  var names = Names()
  for definition in outline.definitions {
    define(
      edit names,
      definition.name,
      outline.symbol_for(definition.meaning, names),
    ) catch problem {
      fail Mistake { line_number: definition.line_number, problem }
    }
  }

  var parts = Parts {}
  for statement in outline.statements {
    parts.add(statement, names, outline.code_size) catch problem {
      fail Mistake { line_number: statement.line_number, problem }
    }
  }

  Program {
    code: parts.code,
    memory_size: parts.memory_size else 0,
    words: parts.words,
    marks: parts.marks,
  }
}

// Refuses only a CR inside a line, since what that hides could be the cause of any other mistake.
// The rest are reported in the order that `assemble` meets them.
fn Outline.parse(source: Str) -> Outline {
  var outline = Outline {}, position: Word = 0, address: Word = 0
  for index, line in source.lines() {
    line_number = index + 1
    if line.trim().has('\r') { fail Mistake { line_number, problem: :cr_inside_line } }

    text = outline.add_definition(line_number, line.cut(';').0.trim())
    if text.is_empty() { continue }

    statement = Statement.parse(line_number, text)
    if statement.verb == ".words" {
      outline.places.push(Symbol { number: address, is_data_label: true })
      address += Word(statement.operands.size)
    } else if not text.starts_with(".") {
      outline.places.push(Symbol { number: position })
      position += 1
    }

    outline.statements.push(statement)
  }

  outline.places.push(Symbol { number: position })
  outline.code_size = position
  outline
}

// Handles `name = constant` and `label:`, and returns what's left of the line.
fn Outline.add_definition(edit self, line_number: Int, take line: Str) -> Str {
  if line.cut('=') is (name, some(value)) {
    @definitions.push(Definition { line_number, name: name.trim(), meaning: :constant(value) })
    return line[line.size..]
  }

  // A label names the next place to be added.
  (label, some(rest)) = line.cut(':') else return line
  @definitions.push(Definition { line_number, name: label.trim(), meaning: :place(@places.size) })
  rest.trim()
}

fn Outline.symbol_for(self, meaning: Meaning, names: Names) -> Symbol {
  match meaning {
    :constant(text) => Symbol { number: parse_constant(text, names) }
    :place(index) => @places[index]
  }
}

fn define(edit names: Names, name: Str, symbol: Symbol) {
  if not is_name(name) { fail Problem.bad_name }
  if names.has(name) { fail Problem.repeated_name }
  names[name] = symbol
}

fn Statement.parse(line_number: Int, text: Str) -> Statement {
  verb = text.words().first() else text
  rest = text.trim_prefix(verb)
  operands: List<Str> = if rest.is_empty() { [] } else { rest.split(',').map(part => part.trim()) }
  Statement { line_number, verb, operands }
}

// The program so far.
type Parts {
  code: List<Instruction> = [],
  memory_size: MemorySize? = none,
  words: List<Word> = [],
  marks: List<Mark> = [],
} where words.size <= (memory_size else 0)

fn Parts.add(edit self, statement: Statement, names: Names, code_size: Size) {
  match statement.verb {
    ".memory" => {
      [operand] = statement.operands else fail Problem.operand_count
      size = MemorySize.of(parse_constant(operand, names)) else fail Problem.bad_memory_size
      if @memory_size is not none { fail Problem.bad_memory_size }
      @memory_size = size
    }
    ".words" => for operand in statement.operands {
      word = parse_constant(operand, names)
      if @words.size >= (@memory_size else 0) { fail Problem.too_much_data }
      @words.push(word)
    }
    ".lookup" => {
      [name, key] = statement.operands else fail Problem.operand_count
      kind = KindName.of(name) else fail Problem.bad_name
      @mark_next(:lookup(kind, parse_register(key)), code_size)
    }
    ".done" => {
      if not statement.operands.is_empty() { fail Problem.operand_count }
      @mark_next(:outside, code_size)
    }
    else => {
      parsed = parse_instruction(statement.verb, statement.operands, names)
      if parsed.writes_r0() { fail Problem.writes_r0 }
      @code.push(parsed)
    }
  }
}

// `code_size` is how many instructions the whole source has.
fn Parts.mark_next(edit self, take begins: Work, code_size: Size) {
  position = @code.size
  if position == code_size { fail Problem.nothing_to_mark }
  if @marks.last()?.position == position { fail Problem.second_mark }
  @marks.push(Mark { position, begins })
}

// `set` and `jump` are shorthand for other instructions.
fn parse_instruction(verb: Str, operands: [Str], names: Names) -> Instruction {
  match verb {
    "set" => {
      [subject, value] = operands else fail Problem.operand_count
      parse_operands(:add, [subject, "r0", value], names)
    }
    "jump" => {
      [target] = operands else fail Problem.operand_count
      parse_operands(:beq, ["r0", "r0", target], names)
    }
    else => {
      operation = Operation.from_name(verb) else fail Problem.unknown_operation
      parse_operands(operation, operands, names)
    }
  }
}

fn parse_operands(operation: Operation, operands: [Str], names: Names) -> Instruction {
  match operation.kind {
    :calculate => {
      [subject, left, right] = operands else fail Problem.operand_count
      sum = parse_sum(right, names, max_registers: 1)
      Instruction {
        operation,
        subject: parse_register(subject),
        left: parse_register(left),
        right: sum.register(0),
        constant: sum.constant,
      }
    }
    :load | :store => {
      [subject, address] = operands else fail Problem.operand_count
      inside = address.strip_prefix("[")?.strip_suffix("]") else fail Problem.not_an_address
      sum = parse_sum(inside, names, max_registers: 2)
      Instruction {
        operation,
        subject: parse_register(subject),
        left: sum.register(0),
        right: sum.register(1),
        constant: sum.constant,
      }
    }
    :branch => {
      [left, right, target] = operands else fail Problem.operand_count
      Instruction {
        operation,
        left: parse_register(left),
        right: parse_register(right),
        constant: parse_target(target, names),
      }
    }
    :halt => {
      [subject] = operands else fail Problem.operand_count
      Instruction { operation, subject: parse_register(subject) }
    }
  }
}

fn parse_sum(text: Str, names: Names, max_registers: Int) -> Sum {
  var sum = Sum { registers: [], constant: 0 }
  for part in text.split('+') {
    term = part.trim()
    if register_number(term) is not none {
      sum.registers.push(parse_register(term))
    } else {
      sum.constant = sum.constant +% (names.get(term)?.number else parse_number(term))
    }
  }

  if sum.registers.size > max_registers { fail Problem.extra_register }
  sum
}

// A register that's left out is r0, which adds nothing.
fn Sum.register(self, index: Int) -> Register { @registers.get(index) else 0 }

fn parse_constant(text: Str, names: Names) -> Word {
  parse_sum(text, names, max_registers: 0).constant
}

// A label on data is an address, so as a position it would lead to some unrelated instruction.
fn parse_target(text: Str, names: Names) -> Word {
  position = parse_constant(text, names)
  if text.split('+').any(term => names.get(term.trim()) is some(symbol) and symbol.is_data_label) {
    fail Problem.branch_to_data
  }

  position
}

// A negative number is stored in two's complement.
fn parse_number(text: Str) -> Word {
  parsed = if text.strip_prefix("0x") is some(hex) { hex.parse_digits(16) } else { text.to_int() }
  number = parsed else fail Problem.not_a_constant
  if not (-(1 << 31) <= number < 1 << 32) { fail Problem.not_a_constant }
  Word.wrap(number)
}

fn parse_register(text: Str) -> Register {
  number = register_number(text) else fail Problem.not_a_register
  Register.of(number) else fail Problem.not_a_register
}
