// Shows the revisions and runs behind a verdict, so that the reviewer can see what changed.
import extra/term_ui as ui
import extra/tui
import ./dossier { Dossier, LinkId }
import ./item { Item, Outcome, Revision, RevisionNumber, Run }
import ./look
import ./support { status_of_test }
import ./wording

// Says what a link was approved for, and lists the revisions that its ends have had since.
pub fn approval(dossier: Dossier, id: LinkId) {
  link = dossier.link(id)
  source = dossier.items[id.source]
  target = dossier.items[link.target]
  verdict = if dossier.is_stale_id(id) {
    look.marked(:stale, "Stale link")
  } else {
    tui.Run { text: "Current link" }
  }

  ends = "{source.id} rev {link.source_revision} → {target.id} rev {link.target_revision}"
  ui.styled_text([verdict, tui.Run { text: ", approved for {ends}" }])
  revisions_since(source, link.source_revision)
  revisions_since(target, link.target_revision)
}

fn revisions_since(item: Item, number: RevisionNumber) {
  for revision in reverse item.revisions {
    if revision.number > number { ui.text("{item.id} {revision_text(revision)}") }
  }
}

fn revision_text(revision: Revision) -> Text {
  change = if revision.change.is_empty() { "" } else { ": {revision.change}" }
  "rev {revision.number}, {revision.date}{change}"
}

table past_tense(outcome: Outcome) -> Str {
  :pass => "passed"
  :fail => "failed"
}

fn run_text(run: Run) -> Text { "{past_tense(run.outcome)} on {run.date}" }

// Shows the run that decides a test's standing, which needn't be its latest.
pub fn deciding_run(item: Item) {
  standing = item.standing()
  status = status_of_test(standing)
  run = item.deciding_run()
    else return ui.styled_text([look.marked(status, "This test has never been run.")])

  result = "Rev {run.revision} {run_text(run)}"
  current = item.current_revision()
  if run.revision == current { return ui.styled_text([look.marked(status, "{result}.")]) }
  if standing is :failing {
    return ui.styled_text([look.marked(status, "{result}, after rev {current}'s pass.")])
  }

  ui.styled_text([look.marked(status, "{result}, but rev {current} hasn't been run.")])
  revisions_since(item, run.revision)
}

// Lists all of an item's revisions, each with its runs, newest first.
pub fn whole(item: Item) {
  ui.text("{item.id} {item.title}", style: look.bold)
  ui.label("{item.kind.name} · {wording.subsystem(item.subsystem)}", style: look.muted)
  runs = item.runs.group_by(run => run.revision)
  for revision in reverse item.revisions {
    ui.text(revision_text(revision))
    if runs.get(revision.number) is some(its_runs) {
      for run in reverse its_runs { ui.label("    {run_text(run)}") }
    }
  }
}
