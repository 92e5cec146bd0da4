// evidence [--work | --summary] FOLDER
//
// Loads a device's hazards, requirements and tests from FOLDER, and shows them until the user
// quits. With --work, it prints the jobs that are left instead, and with --summary, where each
// subsystem stands.
import cli
import io
import screen_io { ScreenIo }
import system
import terminal
import time
import extra/term_ui as ui
import ./app { App }
import ./load { Files }
import ./printout
import ./refusal { Refusal }
import ./review { Review }
import ./summary { Summary }
import ./view
import ./wording

// Follows hazards through requirements to test results, and shows what's out of date. FOLDER holds
// items.csv, revisions.csv, links.csv and results.csv.
data Options {
  folder: cli.File,
  work: Bool,     // print the jobs that are left as CSV, and exit
  summary: Bool,  // print where each subsystem stands as CSV, and exit
} where not (work and summary), "it takes only one of --summary and --work"

Options is cli.Cli { folder as "FOLDER" }

// How long the program has to finish after a signal such as SIGTERM.
const time_to_stop = 5s

// A result is dated by its lab's calendar, which can be this far ahead of UTC.
const earliest_time_zone = 14h

fn load_review(folder: Path) -> Review {
  files = Files {
    items: io.read_text("{folder}/items.csv"),
    revisions: io.read_text("{folder}/revisions.csv"),
    links: io.read_text("{folder}/links.csv"),
    results: io.read_text("{folder}/results.csv"),
  }

  Review.new(load.read(files, time.date(Clock.now() + earliest_time_zone)))
}

// Takes over the terminal, runs the view until it ends, and then puts the terminal back. The review
// stays outside the app's state, which is copied for each key.
fn run_on_screen(review: Review) -> ui.Ending {
  var app = App.new(review)
  (ending, received) = terminal.full_screen(time_to_stop, screen => with ScreenIo = screen.io() {
    ui.run(edit app, (edit draft, edit provider) => with ui.View = edit provider {
      view.show(review, edit draft)
    })
  })

  // If a signal stopped the program, it exits by that signal once main has returned.
  if received is some(signal) { Signals.exit_with_signal(signal) }
  ending
}

fn print_work(review: Review) { io.with_stdout(add => printout.write_jobs(review, add)) }

fn print_summary(review: Review) {
  io.with_stdout(add => printout.write_summary(Summary(review), add))
  if not review.untraced.items.is_empty() {
    Log.line(system.unquoted_line(wording.untraced_note(review.untraced)))
  }
}

fn main() -> u8 {
  options = cli.read<Options>("evidence") catch e { return cli.report(e) }
  review = load_review(options.folder.path()) catch e {
    return match e {
      io.Error(error) => io.report(1, "evidence: {error}")
      Refusal(refusal) => io.report(1, "evidence: {system.unquoted_line(refusal.message())}")
    }
  }

  if options.work or options.summary {
    (if options.work { print_work(review) } else { print_summary(review) }) catch e {
      return io.report(1, "evidence: output was lost: {e}")
    }

    return 0
  }

  ending = run_on_screen(review) catch e {
    return io.report(1, "evidence: can't use the terminal: {e}")
  }

  match ending {
    :quit => 0
    :interrupted => 130  // as a shell reports Ctrl-C
  }
}
