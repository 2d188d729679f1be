import system { FakeLog, FakeStdout }

test "the demo shows each behavior in turn" {
  var stdout = FakeStdout.new()
  code = with Console = edit stdout, Log = FakeLog.new() { main() }
  expect code == 0
  expect stdout.out.utf8_lossy().trim_end() == """
    Sweep across the toolbar.
    Pause on its first button.
      700 ms: bold
    Browse it slowly.
      1220 ms: italic
      1540 ms: underline
      1860 ms: link
    Move to Ada's name, and pause.
      2200 ms: (nothing)
      2700 ms: ada
    Cross Bo's name to reach Ada's card, and pause on her team.
      5320 ms: ada > ada's team
    Press Escape, and stay on the team.
      6000 ms: ada
    Leave the window.
      7150 ms: (nothing)
    """
}
