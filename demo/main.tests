import system { FakeLog, FakeStdout }

test "the demo detects, converts and refuses to guess" {
  var stdout = FakeStdout.new()
  code = with Console = edit stdout, Log = FakeLog.new() { main() }
  out = stdout.out.utf8_lossy()
  expect code == 0
  expect out.starts_with("The style is ABNF.\n`label` is undefined, at 1:38.\n")
  expect out.contains("\nnumber ::= \"0\" | [1-9] DIGIT*\n")
  expect out.contains("different things in W3C EBNF, and in the Python reference's EBNF")
}
