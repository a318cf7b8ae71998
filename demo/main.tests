import system { FakeLog, FakeStdout }

test "the demo shows both outcomes" {
  var stdout = FakeStdout.new()
  code = with Console = edit stdout, Log = FakeLog.new() { main() }
  expect code == 0
  expect stdout.out.utf8_lossy() == """
    This pairing is stable:
      Ann shares with Di
      Bo shares with Cy
      Eve shares with Flo

    Cy now prefers Ann to Bo.

    No pairing is stable, since these members chase one another:
      Ann -> Bo -> Cy -> Ann
    Without Cy, this one is:
      Ann shares with Bo
      Eve shares with Flo
      Di has no roommate

    """
}
