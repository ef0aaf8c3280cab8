import system { FakeEnv, FakeLog, FakeStdout }

test "the demo prints an answer, what's left and the derivation" {
  var stdout = FakeStdout.new()
  env = FakeEnv { arguments: ["x^n + x^x"] }
  code = with Console = edit stdout, Log = FakeLog.new(), Env = env { main() }
  expect code == 0
  expect stdout.out.utf8_lossy().starts_with("""
    The integral of x^n + x^x is x^(n + 1)/(n + 1) + integral(x^x, x), if n + 1 != 0
    Not solved: integral(x^x, x)

    integral(x^x + x^n, x) =
    """)
}
