import ../testing/helpers { paths_of }
import ../testing/sample_programs { choices_in_a_row }

fn legend_of_choices(count: Size, prefix: Str) -> Legend {
  program = choices_in_a_row(count, prefix)
  Legend.of(program, paths_of(program))
}

test "a few pieces describe many paths" {
  legend = legend_of_choices(12, "after")
  expect 0 < legend.heads.size + legend.tails.size < 300
}

test "a program whose pieces would be too long, or too many bytes in all, has none" {
  expect legend_of_choices(12, "x".repeat(each(100, 1000))).text == ""
}
