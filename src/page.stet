// A hazard that's been opened: its tree, and the reviewer's place in it.
import ./flaw { Flaw }
import ./outline { Row }
import ./review { Hazard, Review }

pub data Page { hazard: Hazard, folded: Set<Size>, rows: Frozen<List<Row>>, selected: Size }

pub fn Page.new(review: Review, hazard: Hazard) -> Page {
  rows = Frozen.of(outline.rows(review.dossier, hazard.at, Set()))
  Page { hazard, folded: Set(), rows, selected: 0 }
}

// Opens the hazard with that flaw selected. The flaw has to be on one of its branches.
pub fn Page.at_flaw(review: Review, hazard: Hazard, flaw: Flaw) -> Page {
  page = Page.new(review, hazard)
  selected = page.rows.find_where(row => match flaw {
    :end(at) => row.at == at
    :link(id) => row.joint?.link == some(id)
  }) else panic("every item and link beneath a hazard has a row")

  Page { ..page, selected }
}

// Folding or unfolding the selected row changes only the rows after it, so it stays selected.
fn Page.lay_out(edit self, review: Review) {
  @rows = Frozen.of(outline.rows(review.dossier, @hazard.at, @folded))
}

// Folds the selected row, or if there's nothing to fold, goes up to its parent.
pub fn Page.fold(edit self, review: Review) {
  row = @rows[@selected]
  if row.shape is :open {
    @folded.add(row.at)
    @lay_out(review)
  } else if row.joint is some(joint) {
    @selected = joint.parent_row
  }
}

// Unfolds the selected row, or goes from a repeat to where its item first appears.
pub fn Page.unfold(edit self, review: Review) {
  row = @rows[@selected]
  match row.shape {
    :folded => {
      _ = @folded.swap_remove(row.at)
      @lay_out(review)
    }
    :repeat => @selected = @rows.find_where(first => first.at == row.at) else panic("it has a row")
    :leaf | :open => {}
  }
}

// Whether the row is itself a reason why the hazard is unsupported, or is folded over one.
fn is_flaw(review: Review, row: Row) -> Bool {
  (row.joint is some(joint) and review.dossier.is_stale_id(joint.link))
    or (row.shape is :leaf | :folded and review.statuses[row.at] is not :supported)
}

// Goes round to the top after the last one.
pub fn Page.select_next_flaw(edit self, review: Review) {
  for step in 1..@rows.size {
    row = (@selected + step) % @rows.size
    if is_flaw(review, @rows[row]) {
      @selected = row
      return
    }
  }
}
