// The table of requirements and tests that are beneath no hazard.
import extra/term_ui as ui
import ./review { Review }
import ./wording

// A long id or subsystem is cut short before it can push out the title or the evidence.
fn columns(width: Size) -> [ui.TableColumn; 4] {
  [
    ui.TableColumn { title: "ID", width: :at_most(width / 2) },
    ui.TableColumn { title: "Title" },
    ui.TableColumn { title: "Subsystem", width: :at_most(width / 5) },
    ui.TableColumn { title: "Evidence", width: :fixed(12) },
  ]
}

// Returns the row that's now selected.
pub fn show(review: Review, selected: Size) -> Size {
  items = review.untraced.items
  var row = selected
  ui.panel("Untraced: beneath no hazard", height: :fill, padding: (1, 0), () => {
    ui.with_size((width, _) => {
      row = ui.table_list("untraced", columns(width), items.size, selected, (at, column) => {
        cell(review, items[at], column)
      })
    })
  })

  row
}

fn cell(review: Review, at: Size, column: Size) {
  item = review.dossier.items[at]
  match column {
    0 => ui.label(Str(item.id))
    1 => ui.label(item.title)
    2 => ui.label(wording.subsystem(item.subsystem))
    else => ui.styled_text([wording.evidence(review, at)], wraps: false)
  }
}
