import system { FakeStdout }

test "the demo ranks, samples and stops" {
  var stdout = FakeStdout.new()
  with Console = edit stdout { screen(papers.make_up(500, seed: 1), seed: 1) }
  lines = stdout.out.utf8_lossy().lines().map(line => Text(line))
  expect lines[0].starts_with("ranking: read 1, found 1,")
  expect lines[1].starts_with("sampling:")
  expect lines[lines.size - 2].starts_with("stop:")
}
