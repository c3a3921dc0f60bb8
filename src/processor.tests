import ./assembler
import ./counts { LoadCounts }

const small = Settings { latency: 20, cache_lines: 16 }

fn measure(source: Str, settings: Settings = small, max_steps: Size = 10_000) -> Counts {
  program = assembler.assemble(".memory 4096\n{source}")
  var state = Machine.new(program), processor = Processor.new(settings, program.code.size)
  _ = processor.run(edit state, program.code, max_steps)
  processor.counts
}

test "an instruction takes a cycle, and a miss adds the latency" {
  measured = measure("store r0, [0]\nload r1, [0]\nload r1, [1]\nhalt r1")
  expect measured.cycles() == 4 + 20
  expect measured.loads[1..3] == [LoadCounts { runs: 1, misses: 1 }, LoadCounts { runs: 1 }]
}

test "only instructions that were carried out are counted" {
  expect measure("set r1, 1\nload r1, [4096]").cycles() == 1
  expect measure("again: jump again", max_steps: 7).cycles() == 7
}
