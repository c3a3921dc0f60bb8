import ./assembler

test "a load is shown as it would be written" {
  operands = each("r1, [0]", "r2, [r3]", "r2, [r3 + -1]", "r15, [r3 + r4 + 64]")
  expect load_operands(assembler.assemble("load {operands}").code[0]) == operands
}
