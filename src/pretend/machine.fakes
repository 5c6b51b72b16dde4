// What a test gets by saying `with machine`.
import exec { FakeExec, FakeStreams, Scripts }
import system { FakeDisk, FakeEnv, FakeLog }
import unix { FakeMachine, FakeProcess }
import ./reader { Reader }

with Fs, Disk, FileInfo, FileControl = FakeDisk.new(),
  Process, ProcessControl = FakeProcess.new(),
  Exec, Scripts = FakeExec.new(),
  Net = FakeStreams.new(),
  Machine = FakeMachine.new(),
  Env = FakeEnv.new(),
  Stdout = Reader.new(),
  Log = FakeLog.new()
