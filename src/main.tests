// Runs the real main on a fake disk and terminal. Time is simulated, so waiting takes no time.
//
// The tests here are of what only main does: the terminal, the options, reading the folder and the
// exit codes. A rule about the files has all of its tests in one other file, which uses `run`.
import tasks
import ./edits { Edit, edited, rewritten }
import ./sample

with main

pub type Mode = screens | work | summary

// `errors` has the lines of standard error.
pub data Answer { exit_code: u8 = 0, output: Text = "", errors: List<Text> = [] }

// The screens are closed after a second, and the other modes get no terminal. No run may change a
// file.
pub fn run(mode: Mode, files: Files) -> Answer {
  Fs.files = disk_with(files).files
  Env.arguments = if mode is :screens { ["device"] } else { ["--{mode.name}", "device"] }
  Terminal.attached = mode is :screens
  if mode is :screens { Stdin.after(1s, "q") }
  Stdout.out.clear()
  Log.lines.clear()

  exit_code = main()
  expect Fs.files == disk_with(files).files
  Answer { exit_code, output: Stdout.out.utf8_lossy(), errors: Log.lines }
}

// The output of a run that has to succeed, with nothing on standard error.
pub fn output_of(mode: Mode, files: Files) -> Text {
  answer = run(mode, files)
  expect answer.exit_code == 0 and answer.errors.is_empty()
  answer.output
}

pub fn expect_prints_as_sample(files: Files) {
  for mode in [Mode.work, :summary] {
    expect output_of(mode, files) == output_of(mode, sample.files())
  }
}

// Tries the screens, --work and --summary.
pub fn expect_refused(files: Files, message: Str) {
  expect run(each(Mode.all), files) == Answer { exit_code: 1, errors: ["evidence: {message}"] }
}

fn four_hazards(edits: [Edit] = []) -> Files {
  ids = ["H1", "H2", "H3", "H4", "R1", "R2", "R3", "T1", "T2", "T3", "T4"]
  files = Files {
    items: """
      id,kind,subsystem,title
      H1,hazard,Sensing,
      H2,hazard,Power,
      H3,hazard,Power,
      H4,hazard,Leads,
      R1,requirement,Firmware,
      R2,requirement,Firmware,
      R3,requirement,Firmware,
      T1,test,Bench,
      T2,test,Bench,
      T3,test,Bench,
      T4,test,Bench,

      """,
    revisions: "item,revision,date,change\n" + ids.map(id => "{id},1,2026-01-12,\n").join(""),
    links: """
      from,from_revision,to,to_revision
      H1,1,R1,1
      R1,1,T1,1
      H2,1,R2,1
      R2,1,T2,1
      R2,1,T3,1
      H3,1,R3,1
      R3,1,T4,1

      """,
    results: """
      test,revision,date,outcome
      T1,1,2026-03-02,pass
      T2,1,2026-03-02,pass
      T3,1,2026-03-02,pass
      T4,1,2026-03-02,fail

      """,
  }

  edited(files, edits)
}

test "q quits, and the terminal is put back" {
  // If the q were lost, the program would rightly keep running.
  run_as_written()
  Stdin.after(2s, "q")
  expect main() == 0 and Terminal.mode is :normal
  expect Stdout.out.contains("HAZ-10")
}

test "Ctrl-C isn't a success" {
  run_as_written()
  Stdin.after(1s, "\x03")
  expect main() == 130
}

test "the terminal is put back after SIGTERM" {
  run_as_written()  // If the signal were lost, the program would rightly keep running.
  Signals.after(1s, :term)
  _ = main()
  expect Terminal.mode is :normal and Signals.exit_signal == :term
}

test "it says so if there's no terminal" {
  Terminal.attached = false
  expect main() == 1 and Log.lines.any(line => line.contains("can't use the terminal"))
}

test "a file that's missing is named, and isn't taken for an empty one" {
  _ = Fs.files.swap_remove("device/links.csv")
  Stdin.after(1s, "q")
  expect main() == 1 and Log.lines == [`evidence: "device/links.csv": no such file or folder`]
}

test "a file that isn't UTF-8 is refused for that, even if it has NUL bytes" {
  Fs.files["device/links.csv"] = [0xff, 0xfe, 'f', 0, 'r', 0, 'o', 0, 'm', 0]  // UTF-16
  Stdin.after(1s, "q")
  expect main() == 1 and Stdout.out.is_empty()
  expect Log.lines == [`evidence: "device/links.csv": it isn't UTF-8 text`]
}

test "the files are read only at the start" {
  run_as_written()  // If the q were lost, the program would rightly keep running.
  Stdin.after(2s, "\t\t\t")
  Stdin.after(3s, "\x0c")  // Ctrl-L has the whole screen drawn again.
  Stdin.after(4s, "q")
  (exit_code, _) = tasks.all(
    () => main(),
    () => {
      _ = tasks.sleep(1s)
      expect Stdout.out.contains("HAZ-10")
      Fs.files["device/results.csv"].extend("TST-10,1,2026-12-01,pass\n")
      Stdout.out.clear()
    },
  )

  expect exit_code == 0
  expect Stdout.out.contains("2 of 10 hazards supported · 9 of 12 tests passing")

  Stdin.after(1s, "q")
  expect main() == 0 and Stdout.out.contains("3 of 10 hazards supported · 10 of 12 tests passing")
}

test "with no folder, it names what's missing and exits with 2" {
  Env.arguments = []
  expect main() == 2 and Stdout.out.is_empty()
  expect Log.lines.size == 1 and Log.lines[0].contains("FOLDER")
}

test "--work prints the jobs, with no terminal, and writes no file" {
  Env.arguments = each(["--work", "device"], ["device", "--work"])
  Terminal.attached = false
  expect main() == 0 and Log.lines.is_empty() and Fs.files == disk_with(sample.files()).files
  expect Stdout.out == """
    job,id,to,title,subsystem,hazards,alone,hazard_ids,older_passes
    review link,REQ-8,TST-7,Measure the battery every day,Power,3,2,HAZ-1; HAZ-5; HAZ-8,TST-7
    fix,TST-10,,Recorded session replay,Telemetry,1,1,HAZ-7,
    add requirement,HAZ-10,,Lead tip heats during an MRI scan,Leads,1,1,HAZ-10,
    rerun,TST-8,,Brown-out and restart,Power,1,1,HAZ-6,
    review link,HAZ-4,REQ-6,A pulse lands on the T wave,Sensing,1,1,HAZ-4,TST-5
    fix,TST-12,,Wake-up flood for 72 hours,Telemetry,1,0,HAZ-8,
    add test,REQ-14,,Go unipolar if a lead breaks,Leads,1,0,HAZ-9,
    review link,HAZ-9,REQ-13,A broken lead goes unnoticed,Leads,1,0,HAZ-9,

    """
}

test "--work refuses files as usual, and prints nothing" {
  files = sample.files([:append(:results, "TST-8,2,2026-11-01,pass\n")])
  reason = "TST-8 was run on 2026-11-01, but its revision 2 dates from 2026-11-02"
  expect_refused(files, "results.csv: {reason}, on line 17")
}

test "--work says that its output was lost, if it was" {
  Stdout.lost = true
  answer = run(:work, sample.files())
  expect answer.exit_code == 1
  expect answer.errors.size == 1 and answer.errors[0].starts_with("evidence: output was lost: ")
}

test "--summary prints a row for each subsystem, with no terminal, and writes no file" {
  expect output_of(:summary, four_hazards()) == """
    subsystem,hazards,supported,stale,untested,failing,tests,passing
    Leads,1,0,0,1,0,0,0
    Power,2,1,0,0,1,3,2
    Sensing,1,1,0,0,0,1,1
    total,4,2,0,1,1,4,3

    """
}

test "--summary counts only a hazard's worst status, and has no row for just a stale link" {
  revisions = ["R2", "R3", "T1"].map(id => "{id},2,2026-04-01,\n").join("")
  expect output_of(:summary, four_hazards([:append(:revisions, revisions)])) == """
    subsystem,hazards,supported,stale,untested,failing,tests,passing
    Leads,1,0,0,1,0,0,0
    Power,2,0,1,0,1,3,2
    Sensing,1,0,1,0,0,1,0
    total,4,0,2,1,1,4,2

    """
}

test "--summary leaves untraced items out, and reports them on standard error" {
  answer = run(:summary, four_hazards([:remove(:links, "H3,1,R3,1\n")]))
  expect answer.exit_code == 0 and answer.errors == ["2 untraced items, including 1 failing test"]
  expect answer.output == """
    subsystem,hazards,supported,stale,untested,failing,tests,passing
    Leads,1,0,0,1,0,0,0
    Power,2,1,0,1,0,2,2
    Sensing,1,1,0,0,0,1,1
    total,4,2,0,2,0,3,3

    """
}

test "--summary reports untraced items even if none has failed" {
  answer = run(:summary, four_hazards([:remove(:links, "R2,1,T3,1\n")]))
  expect answer.exit_code == 0 and answer.errors == ["1 untraced item, with no failing test"]
}

test "--summary says only that its output was lost, if it was" {
  Stdout.lost = true
  answer = run(:summary, four_hazards([:remove(:links, "H3,1,R3,1\n")]))
  expect answer.exit_code == 1
  expect answer.errors.size == 1 and answer.errors[0].starts_with("evidence: output was lost: ")
}

test "--summary keeps a blank subsystem, one that needs quotes and one that's called total" {
  files = four_hazards([
    :replace(:items, "H1,hazard,Sensing", "H1,hazard,"),
    :replace(:items, "H2,hazard,Power", "H2,hazard,total"),
    :replace(:items, "H4,hazard,Leads", `H4,hazard,"leads, ""tip"""`),
  ])
  expect output_of(:summary, files)
    == [
      "subsystem,hazards,supported,stale,untested,failing,tests,passing",
      ",1,1,0,0,0,1,1",
      `"leads, ""tip""",1,0,0,1,0,0,0`,
      "Power,1,0,0,0,1,1,0",
      "total,1,1,0,0,0,2,2",
      "total,4,2,0,1,1,4,3",
      "",
    ].join("\n")
}

test "--summary prints the total even if there are no rows" {
  headers = rewritten(four_hazards(), text => Text(text.lines()[0]))
  expect output_of(:summary, headers)
    == "subsystem,hazards,supported,stale,untested,failing,tests,passing\ntotal,0,0,0,0,0,0,0\n"
}

test "--summary counts the sample's shared tests once in the total, as the hazards screen does" {
  expect output_of(:summary, sample.files()) == """
    subsystem,hazards,supported,stale,untested,failing,tests,passing
    Leads,2,0,0,2,0,1,1
    Pacing,2,1,1,0,0,5,5
    Power,2,0,2,0,0,3,2
    Sensing,2,1,1,0,0,2,2
    Telemetry,2,0,0,0,2,5,3
    total,10,2,4,2,2,12,9

    """
}

test "--summary refuses files as usual, and prints nothing" {
  files = four_hazards([:append(:results, "T1,1,2026-01-11,pass\n")])
  reason = "T1 was run on 2026-01-11, but its revision 1 dates from 2026-01-12"
  expect_refused(files, "results.csv: {reason}, on line 6")
}

test "--summary and --work are refused together, whatever the folder holds" {
  Fs.files = disk_with(four_hazards()).files
  folder = each("device", "missing")
  Env.arguments = each(["--summary", "--work", folder], ["--work", "--summary", folder])
  expect main() == 2 and Stdout.out.is_empty()
  expect Log.lines == ["evidence: it takes only one of --summary and --work (see --help)"]
}
