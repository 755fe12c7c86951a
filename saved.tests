import ./helpers { ScriptedBay }
import ./profiler { Profiler }
import ./program { Builder }

// A program of one block with this label, after one wash.
fn labeled(name: Str) -> Profiler {
  var code = Builder.new()
  code.label(name)
  code.halt()

  var washes = Profiler.new(code.build()), bay = ScriptedBay {}
  _ = washes.run(edit bay)
  washes
}

test "a path keeps to one line, and only the line breaks in its labels are written differently" {
  (name, written) = each(
    ("", ""),
    ("rinçage\t\\: ", "rinçage\t\\: "),
    ("a\r\npath 0, count 9: b", `a\r\npath 0, count 9: b`),
  )

  text = labeled(name).save_counts()
  expect text.lines() is [_, _, line, _] and line == "path 0, count 1: start > {written} > halt"
}
