import system { FakeLog, FakeStdout }

test "every line reads back as it was parsed" {
  var arena = Arena(1024, Options { chunk_size: 128 })
  first = parse(edit arena, sample_script)
  for index, line in sample_script.lines() { expect read_line(arena, first, index + 1) == line }
}

test "the catalog saves nearly all of the script's padding" {
  var stdout = FakeStdout.new()
  code = with Console = edit stdout, Log = FakeLog.new() { main() }
  expect code == 0
  expect stdout.out.contains("Remembering 0 gaps, the script takes 640,000 bytes.")
  expect stdout.out.contains("Remembering 16 gaps, the script takes 390,784 bytes.")
}
