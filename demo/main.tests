import system { FakeEnv, FakeStdout }

fn output_for(query: Str) -> List<Text> {
  var stdout = FakeStdout.new()
  code = with Console = edit stdout, Env = FakeEnv { arguments: [query] } { main() }
  expect code == 0
  printed = stdout.out.utf8_lossy()
  printed.lines()[1..].map(line => "{line.trim()}")
}

test "an unfinished query is offered what can come next" {
  expect output_for("age > 30 and not") == ["can go on with: a field, 'not', '('"]
}

test "a stray word is skipped, and precedence chooses a reading" {
  expect output_for("admin or not banned and and age > 30 order by order") == [
    "skipped 'and', which doesn't fit",
    "readings: 3",
    "by precedence: [admin or [[not banned] and age > 30]] order by order",
  ]
}
