// The table of hazards, and what's wrong with the selected one.
import extra/term_ui as ui
import ./look
import ./review { Hazard, Review }
import ./wording

// The ids get at most half of the width, or one long id would push out every hazard's counts.
fn columns(review: Review, width: Size) -> [ui.TableColumn; 5] {
  id_sizes: List<Size> =
    review.hazards.map(hazard => min(Str(review.dossier.items[hazard.at].id).size, width / 2))
  [
    ui.TableColumn { title: "Status", width: :fixed(11) },
    look.fitted_column("ID", id_sizes),
    ui.TableColumn { title: "Hazard" },
    ui.TableColumn { title: "Subsystem", width: :percent(13) },
    ui.TableColumn {
      ..look.fitted_column("Passing", review.hazards.map(hazard => passing(hazard).size)),
      align: :right,
    },
  ]
}

fn passing(hazard: Hazard) -> Text { "{hazard.tally.passing}/{hazard.tally.tests}" }

// Returns the row that's now selected.
pub fn show(review: Review, title: Str, hazards: [Hazard], selected: Size) -> Size {
  var row = selected
  ui.panel(title, height: :fill, padding: (1, 0), () => {
    if hazards.is_empty() {
      return ui.label("There are no hazards to list.", style: look.muted)
    }

    ui.with_size((width, _) => {
      row = ui.table_list(
        "hazards",
        columns(review, width),
        hazards.size,
        selected,
        (at, column) => { cell(review, hazards[at], column) },
      )
    })
  })

  if hazards.get(row) is some(hazard) { details(review, hazard) }
  row
}

fn cell(review: Review, hazard: Hazard, column: Size) {
  item = review.dossier.items[hazard.at]
  match column {
    0 => ui.styled_text([look.badge(review.statuses[hazard.at])], wraps: false)
    1 => ui.label(Str(item.id))
    2 => ui.label(item.title)
    3 => ui.label(wording.subsystem(item.subsystem))
    else => ui.label(passing(hazard), align: :right)
  }
}

fn details(review: Review, hazard: Hazard) {
  item = review.dossier.items[hazard.at]
  ui.panel("{item.id} rev {item.current_revision()}", height: :percent(25), padding: (1, 0), () => {
    ui.text(item.title, style: look.bold)
    ui.styled_text(wording.findings(review, hazard))
  })
}
