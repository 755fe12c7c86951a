// A program with its probes, in the forms that the interpreters need.

import ./bay { Bay }
import ./bytecode { Instruction }
import ./engine
import ./machine { Cost, OutOfSteps }
import ./ops { Translation }
import ./paths { Paths }
import ./placement { Edge }
import ./program { Program }
import ./rewrite { rewrite }
import ./routes { Stage }
import ./translate { translate }

pub type Instrumented {
  pub readonly code: List<Instruction>,
  translation: Translation,

  // None if the program doesn't suit a batch.
  pub readonly stages: List<Stage>?,
}

pub fn Instrumented.of(program: Program, paths: Paths, busiest_first: [Edge]) -> Instrumented {
  probes = placement.place_probes(paths, placement.spanning_tree(busiest_first)).probes
  code = rewrite(program.code, paths.blocks, probes)
  translation = translate(code)
  Instrumented { code, translation, stages: routes.stages_of(program.code, paths.blocks, probes) }
}

pub fn Instrumented.run(self, edit bay: any Bay, edit counts: List<Int>, step_limit: Int) -> Cost
    fails OutOfSteps {
  engine.run(@translation, @code, edit bay, edit counts, step_limit)
}
