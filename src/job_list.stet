// The ranked table of jobs.
import extra/term_ui as ui
import extra/tui
import ./dossier { Dossier }
import ./flaw { Flaw }
import ./link_list
import ./look
import ./review { Review }
import ./work { Job }

// The two counts and the job with a space after each, and the scroll bar.
const reserved_width = 31

// The title gets what the ids leave. It's left out if that's nothing, since even an empty column
// would cut the ids short.
fn columns(width: Size, id_width: Size) -> List<ui.TableColumn> {
  first: List<ui.TableColumn> = [
    ui.TableColumn { title: "Hazards", width: :fixed(7), align: :right },
    ui.TableColumn { title: "Alone", width: :fixed(5), align: :right },
    ui.TableColumn { title: "Job", width: :fixed(15) },
  ]

  if id_width >= width - reserved_width - 1 { return first + [ui.TableColumn { title: "ID" }] }
  first + [look.fitted_column("ID", [id_width]), ui.TableColumn { title: "Title" }]
}

// An item's id, or a link's two.
pub fn name(dossier: Dossier, flaw: Flaw) -> Text {
  match flaw {
    :end(at) => Text(dossier.items[at].id)
    :link(id) => link_list.name(dossier, id)
  }
}

// The width on the screen of the widest name. `listed` has positions in the review's jobs.
pub fn widest(review: Review, listed: [Size]) -> Size {
  listed.map(place => tui.display_width(name(review.dossier, review.jobs[place].flaw))).max() else 0
}

// `id_width` is the `widest` of those listed. Returns the row that's now selected.
pub fn show(review: Review, listed: [Size], id_width: Size, selected: Size) -> Size {
  var row = selected
  ui.panel("Jobs, by the hazards that wait on them", height: :fill, padding: (1, 0), () => {
    if listed.is_empty() {
      return ui.label("There are no jobs to list.", style: look.muted)
    }

    ui.with_size((width, _) => {
      row = ui.table_list("jobs", columns(width, id_width), listed.size, selected, (at, column) => {
        cell(review.dossier, review.jobs[listed[at]], column)
      })
    })
  })

  row
}

fn cell(dossier: Dossier, job: Job, column: Size) {
  match column {
    0 => ui.label(job.hazards.size.with_commas(), style: look.bold, align: :right)
    1 => ui.label(job.sole_cause_of.with_commas(), align: :right)
    2 => ui.label(job.task.title)
    3 => ui.label(name(dossier, job.flaw))
    else => ui.label(dossier.items[job.flaw.at()].title)
  }
}
