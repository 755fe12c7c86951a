import ../program { Builder }
import ../testing/helpers { namesakes, soap_and_rinse }
import ./features { Index }

fn names_in(program: Program) -> Names { Names.of(program, Paths.of(program.code, 100)) }

test "marks are written as descriptions write their parts" {
  expect joined([Mark.of(:again), Mark.turn(:start, :block("soap+2")), Mark.of(:halt)])
    == "again and start > soap+2 and halt"
  expect "{Mark.turn(:block("repeat"), :back_to("soap"))}" == "repeat > back to soap"
}

test "a mark's names are those of the blocks" {
  program = soap_and_rinse()
  names = names_in(program)
  expect names.feature_of(Mark.of(:block("soap+2"))) == :part(:block(2))
  expect names.feature_of(Mark.turn(:block("repeat"), :back_to("soap")))
    == :turn(:block(6), :ending(:back_edge(0)))

  name = each("polish", "soap+1", "soap+0", "soap+3", "2", "start", "soap > rinse", "")
  mark = each(Mark.of(:block(name)), Mark.turn(:start, :back_to(name)))
  expect names.feature_of(mark) fails WaiverError.unknown_block(name)
}

test "a label that no description uses fits no block" {
  var code = Builder.new()
  code.label("hidden")
  code.label("shown")
  code.wait(1)
  code.label("middle")
  code.halt()
  code.label("unreached")
  code.halt()

  program = code.build()
  name = each("hidden", "middle", "unreached")
  expect names_in(program).feature_of(Mark.of(:block(name))) fails WaiverError.unknown_block(name)
  expect names_in(program).feature_of(Mark.of(:block("shown"))) == :part(:block(0))
}

test "a name that fits several blocks is refused" {
  program = namesakes()
  mark = each(Mark.of(:block("2")), Mark.of(:back_to("2")), Mark.turn(:block("ask"), :block("2")))
  expect names_in(program).feature_of(mark) fails WaiverError.ambiguous_block("2")
}

test "every feature has a mark that leads back to it, even if its names fit several blocks" {
  program = each(soap_and_rinse(), namesakes())
  names = names_in(program)
  stretches = Index.of(Paths.of(program.code, 100)).stretches()
  for feature in stretches.flat_map(stretch => stretch.features) {
    expect names.feature_of(names.mark_of(feature)) == feature
  }
}

test "a report's mark is a plain one where it can be, and goes by its names in another program" {
  (program, other) = (namesakes(), soap_and_rinse())
  expect names_in(program).mark_of(:part(:block(3))) == Mark.of(:block("ask"))
  expect names_in(other)
    .feature_of(names_in(program).mark_of(:part(:block(5)))) fails WaiverError.unknown_block("2")
}

test "a refused waiver's message says why" {
  expect "{WaiverError.no_marks}" == "a waiver needs at least one mark"
  expect "{WaiverError.unknown_block("polish")}" == "no block on any path is named polish"
  expect "{WaiverError.ambiguous_block("2")}" == "several blocks are named 2"
  expect "{WaiverError.covers_no_path}" == "no path has all of the waiver's marks"
}
