// The screen for one hazard, opened down to its tests.
import extra/term_ui as ui
import extra/tui { Run, Style }
import ./history
import ./look
import ./outline { Row, Shape }
import ./page { Page }
import ./review { Review }
import ./wording

const columns = [
  ui.TableColumn { title: "Item" },
  ui.TableColumn { title: "Link", width: :fixed(8) },
  ui.TableColumn { title: "Evidence", width: :fixed(12) },
]

table bullet(shape: Shape) -> Str {
  :leaf   => "•"
  :open   => "▾"
  :folded => "▸"
  :repeat => "↑"
}

pub fn show(review: Review, edit page: Page) {
  hazard = page.hazard
  item = review.dossier.items[hazard.at]
  tests = wording.share(hazard.tally.passing, hazard.tally.tests, "test", "tests")
  ui.column(padding: (1, 0), () => {
    // These are two labels, so that a long name is cut short and the count isn't.
    ui.with_size(height: :fixed(1), (width, _) => ui.row(() => {
      count = " · {tests} passing"
      room = Size(max(width - count.char_count(), 0))
      ui.label(
        "{item.id} · {wording.subsystem(item.subsystem)}",
        style: look.bold,
        width: :at_most(room),
      )
      ui.label(count, style: look.bold)
    }))

    ui.styled_text(wording.findings(review, hazard))
  })

  ui.panel("Branches", height: :fill, padding: (1, 0), () => {
    page.selected = ui.table_list("tree", columns, page.rows.size, page.selected, (row, column) => {
      ui.styled_text(cell(review, page.rows, row, column), wraps: false)
    })
  })

  details(review, page.rows[page.selected])
  if review.statuses[hazard.at] is not :supported and ui.is_pressed(:char('n'), help: "next flaw") {
    page.select_next_flaw(review)
  }

  if ui.is_pressed(:left, help: "fold") { page.fold(review) }
  if ui.is_pressed(:right, help: "unfold") { page.unfold(review) }
}

fn details(review: Review, row: Row) {
  item = review.dossier.items[row.at]
  title = "{item.id} rev {item.current_revision()} · {wording.subsystem(item.subsystem)}"
  ui.panel(title, height: :percent(34), padding: (1, 0), () => {
    ui.text(item.title, style: look.bold)
    if item.kind is :test { history.deciding_run(item) }
    if row.joint is some(joint) { history.approval(review.dossier, joint.link) }
  })
}

fn cell(review: Review, rows: [Row], index: Size, column: Size) -> List<Run> {
  row = rows[index]
  item = review.dossier.items[row.at]
  match column {
    0 => [
      look.dim(outline.guide(rows, index)),
      Run {
        text: "{bullet(row.shape)} {item.id} ",
        style: Style { bold: row.shape is not :repeat },
      },
      if row.shape is :repeat {
        look.dim("(also above) {item.title}")
      } else {
        Run { text: item.title }
      },
    ]
    1 => match row.joint {
      none => []
      some(joint) if review.dossier.is_stale_id(joint.link) => [look.badge(:stale)]
      some(_) => [look.dim("current")]
    }
    else => [wording.evidence(review, row.at)]
  }
}
