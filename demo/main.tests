import system { FakeStdout }

test "the demo fuses one ribbon, breaks out another, and spares the live one" {
  var stdout = FakeStdout.new()
  with Console = edit stdout { main() }
  printed = stdout.out.utf8_lossy()

  expect printed.lines()[2..5] == [
    "1       mass-fuse whole",
    "2       break out",
    "3       DO NOT CUT: ribbon 3 fiber 4 carries circuit HOSP-114",
  ]

  expect printed.ends_with("Single-fusion splices saved: 4\n")
}
