// These tests run the real main on a fake terminal. Time is simulated, so waiting takes no time.
import sockets { FakeSignals }
import system { FakeDisk, FakeEnv, FakeLog, FakeStdin, FakeStdout }
import tasks
import unix { FakeTerminal }
import ./sample

fn disk_with_sample() -> FakeDisk {
  files = sample.files()
  var disk = FakeDisk.new()
  disk.files["device/items.csv"] = copy files.items.bytes
  disk.files["device/revisions.csv"] = copy files.revisions.bytes
  disk.files["device/links.csv"] = copy files.links.bytes
  disk.files["device/results.csv"] = copy files.results.bytes
  disk
}

with Env = FakeEnv { vars: Map(), arguments: ["device"] },
  Fs, Disk = disk_with_sample(),
  Log = FakeLog.new(),
  Signals = FakeSignals.new(),
  Stdin = FakeStdin { input: [], stays_open: true },
  Stdout, Console = FakeStdout.new(),
  Terminal = FakeTerminal.new()

test "q quits, and the terminal is put back" {
  // If the q were lost, the program would rightly keep running.
  run_as_written()
  Stdin.after(2s, "q")
  expect main() == 0 and Terminal.mode is :normal
  expect Stdout.out.contains("HAZ-10")
}

test "Ctrl-C isn't a success" {
  run_as_written()
  Stdin.after(1s, "\x03")
  expect main() == 130
}

test "the terminal is put back after SIGTERM" {
  run_as_written()  // If the signal were lost, the program would rightly keep running.
  Signals.after(1s, :term)
  _ = main()
  expect Terminal.mode is :normal and Signals.exit_signal == :term
}

test "it says so if there's no terminal" {
  Terminal.attached = false
  expect main() == 1 and Log.lines.any(line => line.contains("can't use the terminal"))
}

test "a file that's missing is named, and isn't taken for an empty one" {
  _ = Fs.files.swap_remove("device/links.csv")
  Stdin.after(1s, "q")
  expect main() == 1 and Log.lines == [`evidence: "device/links.csv": no such file or folder`]
}

test "a result from the future is refused before the screen is drawn" {
  Fs.files["device/results.csv"].extend("TST-12,1,2206-07-21,pass\n")
  Stdin.after(1s, "q")
  expect main() == 1 and Stdout.out.is_empty()
  expect Log.lines == ["evidence: results.csv: 2206-07-21 is in the future, on line 17"]
}

test "a result may be dated tomorrow from 10:00 UTC, when that day begins in Kiribati" {
  run_as_written()  // If the q were lost, the program would rightly keep running.
  (now, date, exit_code) = each(
    ("2027-03-05T09:59:00Z", "2027-03-05", 0),
    ("2027-03-05T09:59:00Z", "2027-03-06", 1),
    ("2027-03-05T10:00:00Z", "2027-03-06", 0),
    ("2027-03-05T23:59:00Z", "2027-03-07", 1),
  )
  _ = tasks.sleep((time.parse(now) else panic("that's a time")) - Clock.now())
  Fs.files["device/results.csv"].extend("TST-12,1,{date},pass\n")
  Stdin.after(1s, "q")
  expect main() == exit_code
  expect Log.lines.has("evidence: results.csv: {date} is in the future, on line 17")
    == (exit_code == 1)
}

test "a result that's dated before its revision is refused, with both dates" {
  (test, revision, date, outcome, revised) = each(
    ("TST-8", 2, "2026-04-20", "pass", "2026-11-02"),
    ("TST-8", 2, "2026-11-01", "pass", "2026-11-02"),
    ("TST-3", 1, "2026-01-08", "fail", "2026-03-02"),
    ("TST-1", 1, "2026-03-01", "pass", "2026-03-02"),
  )
  Fs.files["device/results.csv"].extend("{test},{revision},{date},{outcome}\n")
  Stdin.after(1s, "q")
  expect main() == 1 and Stdout.out.is_empty()

  reason = "{test} was run on {date}, but its revision {revision} dates from {revised}"
  expect Log.lines == ["evidence: results.csv: {reason}, on line 17"]
}

test "two subsystems that differ only by case are refused, with both spellings" {
  items = sample.files().items
  (edited, first, second, line) = each(
    (items.replace("HAZ-1,hazard,Pacing", "HAZ-1,hazard,pacing"), "pacing", "Pacing", 3),
    (
      items
        .replace("REQ-13,requirement,Leads", "REQ-13,requirement,Électrodes")
        .replace("TST-11,test,Leads", "TST-11,test,électrodes"),
      "Électrodes",
      "électrodes",
      36,
    ),
  )
  Fs.files["device/items.csv"] = copy edited.bytes
  Stdin.after(1s, "q")
  expect main() == 1 and Stdout.out.is_empty()

  reason = "subsystems \"{first}\" and \"{second}\" differ only by case"
  expect Log.lines == ["evidence: items.csv: {reason}, on line {line}"]
}

test "an empty row is counted in the line of a later row that's refused" {
  Fs.files["device/results.csv"].extend(",,,\n,1,2026-06-01,fail\n")
  Stdin.after(1s, "q")
  expect main() == 1 and Log.lines == ["evidence: results.csv: test: can't be blank, on line 18"]
}

test "--work prints the jobs, with no terminal, and writes no file" {
  Env.arguments = each(["--work", "device"], ["device", "--work"])
  Terminal.attached = false
  expect main() == 0 and Log.lines.is_empty() and Fs.files == disk_with_sample().files
  expect Stdout.out == """
    job,id,to,title,subsystem,hazards,alone,hazard_ids,older_passes
    review link,REQ-8,TST-7,Measure the battery every day,Power,3,2,HAZ-1; HAZ-5; HAZ-8,TST-7
    fix,TST-10,,Recorded session replay,Telemetry,1,1,HAZ-7,
    add requirement,HAZ-10,,Lead tip heats during an MRI scan,Leads,1,1,HAZ-10,
    rerun,TST-8,,Brown-out and restart,Power,1,1,HAZ-6,
    review link,HAZ-4,REQ-6,A pulse lands on the T wave,Sensing,1,1,HAZ-4,TST-5
    fix,TST-12,,Wake-up flood for 72 hours,Telemetry,1,0,HAZ-8,
    add test,REQ-14,,Go unipolar if a lead breaks,Leads,1,0,HAZ-9,
    review link,HAZ-9,REQ-13,A broken lead goes unnoticed,Leads,1,0,HAZ-9,

    """
}

test "--work refuses files as usual, and prints nothing" {
  Env.arguments = ["--work", "device"]
  Fs.files["device/results.csv"].extend("TST-8,2,2026-11-01,pass\n")
  expect main() == 1 and Stdout.out.is_empty()

  reason = "TST-8 was run on 2026-11-01, but its revision 2 dates from 2026-11-02"
  expect Log.lines == ["evidence: results.csv: {reason}, on line 17"]
}
