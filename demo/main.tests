import system { Disk, FakeDisk, FakeEnv, FakeLog, FakeStdout, Fs }
import unix { FakeProcess, FileControl, FileInfo, Process }

with Fs, Disk, FileInfo, FileControl = FakeDisk.new()
with Env = FakeEnv.new(), Log = FakeLog.new(), Process = FakeProcess.new()

test "the demo mixes its episode" {
  var stdout = FakeStdout.new()
  code = with Console = edit stdout { main() }
  expect code == 0
  expect stdout.out.utf8_lossy() == "144000 samples at 48000 Hz\npeak -3.2 dBFS\nno clipping\n"
  expect Fs.files["episode-mix.stem"].size == 432_016
}
