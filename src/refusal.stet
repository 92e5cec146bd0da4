// Why the files weren't accepted. This is the one place that words a file's name or a line.

pub type File = items | revisions | links | results

// Lines are counted from 1.
pub type Place = whole_file | line(Int) | lines(Int, Int)

// What's wrong, as it's found by code that doesn't know which file it was given. Any `advice` ends
// the message, and begins with its own space.
pub data Problem { reason: Text, place: Place = :whole_file, advice: Text = "" }

pub data Refusal { file: File, problem: Problem }

// Turns a problem in that step into a refusal of that file.
pub fn in_file<T>(file: File, step: fn() -> T fails Problem) -> T {
  step() catch problem { fail Refusal { file, problem } }
}

pub fn Refusal.message(self) -> Text {
  place = match @problem.place {
    :whole_file => ""
    :line(line) => ", on line {line}"
    :lines(first, last) => ", on lines {first} to {last}"
  }

  "{@file.name}.csv: {@problem.reason}{place}{@problem.advice}"
}
