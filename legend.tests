import ./helpers { choose }
import ./program { Builder }

// Each choice doubles the paths.
fn legend_of_choices(count: Size, label: Str) -> Legend {
  var code = Builder.new()
  for choice in 0..count {
    choose(edit code, "{label}{choice}")
    code.wait(1)
    code.label("{label}{choice}")
  }

  code.halt()
  program = code.build()
  Legend.of(program, Paths.of(program.code, 1 << 30))
}

test "a few pieces describe many paths" {
  legend = legend_of_choices(12, "after")
  expect 0 < legend.heads.size + legend.tails.size < 300
}

test "a program whose pieces would be too long, or too many bytes in all, has none" {
  expect legend_of_choices(12, "x".repeat(each(100, 1000))).text == ""
}
