// The machine that main runs on in a test that says `with main`.
import sockets { FakeSignals }
import system { FakeDisk, FakeEnv, FakeLog, FakeStdin, FakeStdout }
import unix { FakeTerminal }
import ./edits { text_of }
import ./refusal { File }
import ./sample

fn disk_with(files: Files) -> FakeDisk {
  var disk = FakeDisk.new()
  for file in File.all {
    disk.files["device/{file.name}.csv"] = copy text_of(files, file).bytes
  }

  disk
}

with Env = FakeEnv { vars: Map(), arguments: ["device"] },
  Fs, Disk = disk_with(sample.files()),
  Log = FakeLog.new(),
  Signals = FakeSignals.new(),
  Stdin = FakeStdin { input: [], stays_open: true },
  Stdout, Console = FakeStdout.new(),
  Terminal = FakeTerminal.new()
