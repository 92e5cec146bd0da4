// The ranked table of stale links, and what has changed under the selected one.
import extra/term_ui as ui
import ./dossier { Dossier, LinkId }
import ./history
import ./look
import ./ranking { link_of }
import ./review { Review }
import ./wording
import ./work { Job }

// The two counts with a space after each, and the scroll bar.
const reserved_width = 16

// The links get two fifths of what's left, or more if the widest needs it. The last column is left
// out if that leaves it no room, since even an empty one would cut the ids short.
fn columns(width: Size, link_width: Size) -> List<ui.TableColumn> {
  counts: List<ui.TableColumn> = [
    ui.TableColumn { title: "Hazards", width: :fixed(7), align: :right },
    ui.TableColumn { title: "Alone", width: :fixed(6), align: :right },
  ]

  room = width - reserved_width - 1
  if link_width >= room { return counts + [ui.TableColumn { title: "Link" }] }
  counts + [
    ui.TableColumn { title: "Link", width: :fixed(max(link_width, room * 2 / 5)) },
    ui.TableColumn { title: "Revised since approval" },
  ]
}

// `link_width` is the widest name of those listed. Returns the row that's now selected.
pub fn show(review: Review, listed: [Size], link_width: Size, selected: Size) -> Size {
  var row = selected
  ui.panel(
    "Stale links, by the hazards they leave unsupported",
    height: :fill,
    padding: (1, 0),
    () => {
      if listed.is_empty() {
        return ui.label("There are no stale links to list.", style: look.muted)
      }

      ui.with_size((width, _) => {
        row = ui.table_list(
          "links",
          columns(width, link_width),
          listed.size,
          selected,
          (at, column) => { cell(review.dossier, review.stale_links[listed[at]], column) },
        )
      })
    },
  )

  if listed.get(row) is some(place) { details(review.dossier, review.stale_links[place]) }
  row
}

fn cell(dossier: Dossier, stale: Job, column: Size) {
  match column {
    0 => ui.label(stale.hazards.size.with_commas(), style: look.bold, align: :right)
    1 => ui.label(stale.alone.with_commas(), align: :right)
    2 => ui.label(wording.flaw_name(dossier, stale.flaw))
    else => ui.label(revised_ends(dossier, link_of(stale)), style: look.style(:stale))
  }
}

fn revised_ends(dossier: Dossier, id: LinkId) -> Text {
  link = dossier.link(id)
  var ends = List<Text>()
  for (at, approved) in [(id.source, link.source_revision), (link.target, link.target_revision)] {
    item = dossier.items[at]
    current = item.current_revision()
    if approved < current { ends.push("{item.id} rev {approved} to {current}") }
  }

  ends.join(", ")
}

fn details(dossier: Dossier, stale: Job) {
  ui.panel(wording.flaw_name(dossier, stale.flaw), height: :percent(34), padding: (1, 0), () => {
    ui.text(impact(stale), style: look.bold)
    history.approval(dossier, link_of(stale))
  })
}

fn impact(stale: Job) -> Text {
  if stale.hazards.is_empty() { return "No hazard depends on this link." }
  hazards = stale.hazards.size.with_noun("hazard", "hazards")
  "Leaves {hazards} unsupported, {stale.alone.with_commas()} for this reason alone."
}
