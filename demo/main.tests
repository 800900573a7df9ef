import system { FakeDisk, FakeEnv, FakeLog, FakeStdout }

with Fs, Disk, FileInfo, FileControl = FakeDisk.new(), Log = FakeLog.new()
with Env = FakeEnv { arguments: ["dam.svg"], trusts_arguments: true }

test "the demo reports the seepage, and draws its mesh" {
  var stdout = FakeStdout.new()
  code = with Console = edit stdout { main() }
  expect code == 0
  expect stdout.out.utf8_lossy().contains("stopped: tolerance_met\nseepage: 26.2 m3 a day")
  expect Fs.files["dam.svg"].starts_with("<svg")
}
