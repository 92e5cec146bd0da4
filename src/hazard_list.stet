// The table of hazards, and what's wrong with the selected one.
import extra/term_ui as ui
import extra/tui { Run }
import ./look
import ./review { Hazard, Review }
import ./support { Status }
import ./tally { Tally }

// The ids get at most half of the width, or one long id would push out every hazard's counts.
fn columns(review: Review, width: Size) -> [ui.TableColumn; 5] {
  id_sizes: List<Size> =
    review.hazards.map(hazard => min(Str(review.dossier.items[hazard.at].id).size, width / 2))
  [
    ui.TableColumn { title: "Status", width: :fixed(11) },
    look.fitted_column("ID", id_sizes),
    ui.TableColumn { title: "Hazard" },
    ui.TableColumn { title: "Subsystem", width: :percent(13) },
    ui.TableColumn {
      ..look.fitted_column("Passing", review.hazards.map(hazard => passing(hazard).size)),
      align: :right,
    },
  ]
}

fn passing(hazard: Hazard) -> Text { "{hazard.tally.passing}/{hazard.tally.tests}" }

// Returns the row that's now selected.
pub fn show(review: Review, title: Str, hazards: [Hazard], selected: Size) -> Size {
  var row = selected
  ui.panel(title, height: :fill, padding: (1, 0), () => {
    if hazards.is_empty() {
      return ui.label("There are no hazards to list.", style: look.muted)
    }

    ui.with_size((width, _) => {
      row = ui.table_list(
        "hazards",
        columns(review, width),
        hazards.size,
        selected,
        (at, column) => { cell(review, hazards[at], column) },
      )
    })
  })

  if hazards.get(row) is some(hazard) { details(review, hazard) }
  row
}

fn cell(review: Review, hazard: Hazard, column: Size) {
  item = review.dossier.items[hazard.at]
  match column {
    0 => ui.styled_text([look.badge(review.statuses[hazard.at])], wraps: false)
    1 => ui.label(Str(item.id))
    2 => ui.label(item.title)
    3 => ui.label(look.subsystem(item.subsystem))
    else => ui.label(passing(hazard), align: :right)
  }
}

fn details(review: Review, hazard: Hazard) {
  item = review.dossier.items[hazard.at]
  ui.panel("{item.id} rev {item.current_revision()}", height: :percent(25), padding: (1, 0), () => {
    ui.text(item.title, style: look.bold)
    ui.styled_text(findings(review, hazard))
  })
}

// Says why the hazard is or isn't supported.
pub fn findings(review: Review, hazard: Hazard) -> List<Run> {
  if review.statuses[hazard.at] is :supported {
    return [look.marked(:supported, "Every branch ends in a current passing test.")]
  }

  if review.dossier.items[hazard.at].links.is_empty() {
    return [look.marked(:untested, "No requirement answers this hazard.")]
  }

  var runs = List<Run>()
  for (status, count, one, many) in flaws(hazard.tally) {
    if count > 0 {
      runs.push(look.marked(status, "{count.with_noun(one, many)}   "))
    }
  }

  runs
}

fn flaws(tally: Tally) -> [(Status, Int, Str, Str); 5] {
  [
    (:failing, tally.failing, "failing test", "failing tests"),
    (:untested, tally.dead_ends, "requirement with no test", "requirements with no test"),
    (:untested, tally.never_run, "test never run", "tests never run"),
    (:stale, tally.stale_links, "stale link", "stale links"),
    (:stale, tally.outdated, "test not run since revised", "tests not run since revised"),
  ]
}
