// The invented processor's instructions: what each one means, and how it's written in bytes.
must not panic

pub const register_count = 16
pub const encoded_size = 8

// Registers and memory hold words, and an address counts words. Arithmetic on them wraps.
pub type Word = u32

pub type Register = u8 where it < register_count
pub type Registers = [Word; register_count]

pub type Kind = calculate | load | store | branch | halt

// An operation's position in this table is its opcode.
pub table Operation | kind: Kind {
  halt              | :halt
  load              | :load
  store             | :store
  add               | :calculate
  sub               | :calculate
  mul               | :calculate
  band              | :calculate
  bor               | :calculate
  bxor              | :calculate
  shl               | :calculate
  shr               | :calculate
  less              | :calculate
  beq               | :branch
  bne               | :branch
  blt               | :branch
  bge               | :branch
}

pub data Instruction {
  operation: Operation,
  subject: Register = 0,  // The register that's written, stored or given as the answer.
  left: Register = 0,
  right: Register = 0,
  constant: Word = 0,  // A branch's target. Other instructions add it to the right operand.
}

// What's left to do once an instruction's operands have been combined.
pub type Action = write(Word) | load(address: Word) | store(address: Word) | branch(Bool) | halt

// Real and provisional execution share this. Once it's inlined, each arm jumps straight to the
// caller's arm for its action, so an instruction costs one dispatch.
pub inline fn Instruction.action(self, left: Word, right: Word) -> Action {
  operand = right +% @constant
  match @operation {
    :halt => :halt
    :load => :load(left +% operand)
    :store => :store(left +% operand)
    :add => :write(left +% operand)
    :sub => :write(left -% operand)
    :mul => :write(left *% operand)
    :band => :write(left & operand)
    :bor => :write(left | operand)
    :bxor => :write(left ^ operand)
    :shl => :write(left <<% (operand % 32))
    :shr => :write(left >> (operand % 32))
    :less => :write(if left < operand { 1 } else { 0 })
    :beq => :branch(left == right)
    :bne => :branch(left != right)
    :blt => :branch(left < right)
    :bge => :branch(left >= right)
  }
}

// A program may not have such an instruction, so r0 is always zero.
pub fn Instruction.writes_r0(self) -> Bool {
  @subject == 0 and @operation.kind is :calculate | :load
}

pub fn Instruction.encode(self, edit bytes: List<u8>) {
  bytes.extend([u8(Int(@operation)), @subject, @left, @right])
  bytes.put_le32(@constant)
}

// Returns none if the opcode or one of the registers doesn't exist.
pub fn Instruction.decode(bytes: [u8]) -> Instruction? {
  Instruction {
    operation: try Operation.all.get(try bytes.get(0)),
    subject: try Register.of(try bytes.get(1)),
    left: try Register.of(try bytes.get(2)),
    right: try Register.of(try bytes.get(3)),
    constant: try bytes.le32(4),
  }
}
