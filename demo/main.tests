import system { FakeLog, FakeStdout }

test "the demo traces Cy's refusal to Di's age" {
  var stdout = FakeStdout.new()
  code = with Console = edit stdout, Log = FakeLog.new() { main() }
  expect code == 0
  expect stdout.out.utf8_lossy() == """
    red: Team
    ann: Member
    bo: Member
    blue: no shape
    cy: no shape
    di: no shape

    "cy" is refused as Member:
      team needs 1 link to Team, but has none; refused: "blue"
    "blue" is refused as Team:
      member needs 2 links to Member, but has at most 1; refused: "di"
    "di" is refused as Member:
      age is 7, but must be an integer from 18 to 120

    """
}
