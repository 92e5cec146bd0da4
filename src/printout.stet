// The list of jobs as CSV, for the people who will do them.
import csv
import ./dossier { Dossier }
import ./older
import ./review { Review }
import ./work { Job }

const header = "job,id,to,title,subsystem,hazards,alone,hazard_ids,older_passes\n"

// Passes on a line at a time, since the whole list can be far larger than the dossier.
pub fn write<E>(review: Review, add: fn([u8]) fails E) {
  add(header)
  for job in review.jobs {
    var line = ""
    csv.add_exact_row(edit line, cells(review.dossier, job), ',', line_ending: :lf)
    add(line)
  }
}

fn cells(dossier: Dossier, job: Job) -> List<Text> {
  item = dossier.items[job.flaw.at()]
  (to, older_passes): (Text, Text) = match job.flaw {
    :end(_) => ("", "")
    :link(id) =>
      (Text(dossier.items[dossier.link(id).target].id), ids(dossier, older.passes(dossier, id)))
  }

  [
    job.task.title,
    Text(item.id),
    to,
    item.title,
    Text(item.subsystem),
    "{job.hazards.size}",
    "{job.sole_cause_of}",
    ids(dossier, job.hazards),
    older_passes,
  ]
}

fn ids(dossier: Dossier, positions: [Size]) -> Text {
  positions.map(at => Str(dossier.items[at].id)).join("; ")
}
