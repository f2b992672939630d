import system { FakeLog, FakeStdout }

test "the demo shows candidates, plans and both kinds of refusal" {
  var stdout = FakeStdout.new()
  code = with Console = edit stdout, Log = FakeLog.new() { main() }
  expect code == 0
  expect stdout.out.utf8_lossy().lines() == [
    "The register job could go to Cleo or Ben or Ana",
    "The stockroom job could go to Dev or Ana or Ben",
    "The gift wrap job could go to Ben or Ana or Dev or Cleo",
    "The bakery job could go to Ana or Ben or Cleo or Dev",
    "Best for applicants: Ana (register), Ben (stockroom), Cleo (gift wrap), Dev (bakery)",
    "Best for managers: Ana (bakery), Ben (gift wrap), Cleo (register), Dev (stockroom)",
    "With Ben (register), the bakery job could go to Cleo or Dev",
    "  If Cleo gets it: Ana (stockroom), Ben (register), Cleo (bakery), Dev (gift wrap)",
    "  If Ana gets it: Ben (register) rules out Ana (bakery)",
    "  If Eli gets it: no stable plan has Eli (bakery)",
  ]
}
