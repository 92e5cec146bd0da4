// Lays out what's beneath a hazard as the rows of a tree.
import ./dossier { Dossier, LinkId }

// An item that several links lead to has a row for each, but only the first of those has rows below
// it. So there's at most one row for each link, while the number of paths can be astronomical.
pub type Shape = leaf | open | folded | repeat

// How a row hangs from the one above it. `is_last` is true for that row's last child.
pub data Joint { parent_row: Size, link: LinkId, is_last: Bool }

pub data Row { at: Size, joint: Joint?, shape: Shape }

// `folded` has the items whose children are hidden.
pub fn rows(dossier: Dossier, top: Size, folded: Set<Size>) -> List<Row> {
  var laid_out = List<Row>(), seen = Set<Size>()
  var waiting: List<(Size, Joint?)> = [(top, none)]
  while waiting.pop() is some((at, joint)) {
    links = dossier.items[at].links
    shape: Shape = if seen.has(at) {
      :repeat
    } else if links.is_empty() {
      :leaf
    } else if folded.has(at) {
      :folded
    } else {
      :open
    }

    if shape is :open {
      for index in reverse 0..links.size {
        link = LinkId { source: at, index }
        is_last = index == links.size - 1
        waiting.push((links[index].target, Joint { parent_row: laid_out.size, link, is_last }))
      }
    }

    seen.add(at)
    laid_out.push(Row { at, joint, shape })
  }

  laid_out
}

// Deeper rows aren't indented any further, or their text would be pushed off the screen.
const max_guide_levels = 8

// The lines that join a row to those above it.
pub fn guide(all: [Row], row: Size) -> Text {
  own = all[row].joint else return ""
  var pieces: List<Str> = [if own.is_last { "└ " } else { "├ " }], above = own.parent_row
  while all[above].joint is some(joint) {
    if pieces.size == max_guide_levels {
      pieces.push("… ")
      break
    }

    pieces.push(if joint.is_last { "  " } else { "│ " })
    above = joint.parent_row
  }

  pieces.reversed().join("")
}
