// A program with its probes, in the forms that the interpreters need.

import ../bay { Bay }
import ../fast_interpreter/engine
import ../fast_interpreter/ops { Translation }
import ../fast_interpreter/translate { translate }
import ../machine/machine { Cost, OutOfSteps }
import ../program { Program }
import ../side_by_side/stages { Stage, stages_of }
import ./paths { Paths }
import ./placement { Edge, Placement }
import ./rewrite { Rewritten, is_rewrite_of, rewrite }

pub type Instrumented {
  pub readonly placement: ProofOnly<Placement>,
  pub readonly rewritten: Rewritten,
  translation: Translation,

  // None if the program doesn't suit a batch.
  pub readonly stages: List<Stage>?,
}

pub fn Instrumented.of(program: Program, paths: Paths, busiest_first: [Edge]) -> Instrumented {
  proved require paths.code == program.code
  claim result.is_for(paths)

  placed = placement.place_probes(paths, placement.spanning_tree(busiest_first))
  rewritten = rewrite(program.code, paths.blocks, placed.probes)
  translation = translate(rewritten.code)
  stages = stages_of(program.code, paths.blocks, placed.probes)
  Instrumented { placement: proof_only(placed), rewritten, translation, stages }
}

// Whether the rewritten code is the program that has these paths, with probes that count them.
pub spec fn Instrumented.is_for(self, paths: Paths) -> Bool {
  placement.is_placement(paths, @placement.debts, @placement.probes)
    and is_rewrite_of(paths.code, paths.blocks, @placement.probes, @rewritten)
}

pub fn Instrumented.run(self, edit bay: any Bay, edit counts: List<Int>, step_limit: Int) -> Cost
    fails OutOfSteps {
  engine.run(@translation, @rewritten.code, edit bay, edit counts, step_limit)
}
