// The ranked table of jobs, and what's behind the selected one.
import extra/term_ui as ui
import extra/tui
import ./dossier { Dossier, LinkId }
import ./flaw { Flaw }
import ./history
import ./look
import ./older
import ./review { Review }
import ./wording
import ./work { Job }

// The tick, the two counts and the job with a space after each, and the scroll bar.
const reserved_width = 35

// The title gets what the ids leave. It's left out if that's nothing, since even an empty column
// would cut the ids short.
fn columns(width: Size, id_width: Size) -> List<ui.TableColumn> {
  first: List<ui.TableColumn> = [
    ui.TableColumn { title: "", width: :fixed(3) },
    ui.TableColumn { title: "Hazards", width: :fixed(7), align: :right },
    ui.TableColumn { title: "Alone", width: :fixed(5), align: :right },
    ui.TableColumn { title: "Job", width: :fixed(15) },
  ]

  if id_width >= width - reserved_width - 1 { return first + [ui.TableColumn { title: "ID" }] }
  first + [look.fitted_column("ID", [id_width]), ui.TableColumn { title: "Title" }]
}

// `id_width` is the widest name of those listed. Returns the row that's now selected.
pub fn show(
  review: Review,
  listed: [Size],
  id_width: Size,
  ticked: Set<Flaw>,
  selected: Size,
) -> Size {
  var row = selected
  ui.panel("Jobs, by the hazards that wait on them", height: :fill, padding: (1, 0), () => {
    if listed.is_empty() {
      return ui.label("There are no jobs to list.", style: look.muted)
    }

    ui.with_size((width, _) => {
      row = ui.table_list("jobs", columns(width, id_width), listed.size, selected, (at, column) => {
        cell(review.dossier, review.jobs[listed[at]], ticked, column)
      })
    })
  })

  if listed.get(row) is some(place) { details(review.dossier, review.jobs[place]) }
  row
}

fn cell(dossier: Dossier, job: Job, ticked: Set<Flaw>, column: Size) {
  match column {
    0 => ui.label(if ticked.has(job.flaw) { "[x]" } else { "[ ]" })
    1 => ui.label(job.hazards.size.with_commas(), style: look.bold, align: :right)
    2 => ui.label(job.alone.with_commas(), align: :right)
    3 => ui.label(job.task.title)
    4 => ui.label(wording.flaw_name(dossier, job.flaw))
    else => ui.label(dossier.items[job.flaw.at()].title)
  }
}

fn details(dossier: Dossier, job: Job) {
  item = dossier.items[job.flaw.at()]
  title = "{wording.flaw_name(dossier, job.flaw)} · {job.task.title}"
  ui.panel(title, height: :percent(34), padding: (1, 0), () => {
    if job.flaw is :link(id) { return link_details(dossier, id) }

    ui.text(item.title, style: look.bold)
    match item.kind {
      :test => history.deciding_run(item)
      :requirement => ui.styled_text([look.marked(:untested, "No test checks this requirement.")])
      :hazard => ui.styled_text([wording.unanswered_hazard()])
    }
  })
}

// The older passes come before what was revised, since no other screen has them.
fn link_details(dossier: Dossier, id: LinkId) {
  ui.label(dossier.items[id.source].title, style: look.bold)
  ui.with_size((width, height) => {
    lines = older_lines(dossier, older.passes(dossier, id), width, height)
    for line in lines { ui.label(line) }
    if lines.size < height {
      ui.column(height: :fill, () => history.approval(dossier, id))
    }
  })
}

// Counts the passes and names as many as fit. Wrapping a paragraph instead could cut an id in two,
// so that TST-12 was read as TST-1.
fn older_lines(dossier: Dossier, passes: [Size], width: Size, height: Size) -> List<Text> {
  count = passes.size.with_noun("older pass", "older passes")
  if passes.is_empty() { return [count] }

  var lines = List<Text>(), line = "{count}:"
  for index, at in passes {
    is_last = index == passes.size - 1
    word = "{dossier.items[at].id}{if is_last { "" } else { ";" }}"
    has_next_line = lines.size + 1 < height

    // The last line keeps room to show that there are more.
    room = if is_last or has_next_line { width } else { width - 2 }
    if tui.display_width("{line} {word}") <= room {
      line += " {word}"
    } else if has_next_line {
      lines.push(replace(edit line, word))
    } else {
      line += " …"
      break
    }
  }

  lines + [line]
}
