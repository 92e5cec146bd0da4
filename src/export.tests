// Writes a dossier as its four files, with the rows of each in a random order, and edits those
// files as someone would who has done a job.
import random
import ./dossier { Dossier }
import ./load { Files }
import ./model { Chore, newest }

fn shuffled_file(header: Str, take rows: List<Text>, edit rng: random.Rng) -> Text {
  rng.shuffle(edit rows)
  "{header}\n{rows.join("\n")}"
}

pub fn files_of(dossier: Dossier, seed: u64) -> Files {
  var items = List<Text>(), revisions = List<Text>(), links = List<Text>(), results = List<Text>()
  for item in dossier.items {
    items.push("{item.id},{item.kind.name},{item.subsystem},{item.title}")
    for revision in item.revisions {
      revisions.push("{item.id},{revision.number},{revision.date},{revision.change}")
    }

    for run in item.runs {
      results.push("{item.id},{run.revision},{run.date},{run.outcome.name}")
    }

    for link in item.links {
      target = dossier.items[link.target]
      links.push("{item.id},{link.source_revision},{target.id},{link.target_revision}")
    }
  }

  var rng = random.new(seed)
  Files {
    items: shuffled_file("id,kind,subsystem,title", items, edit rng),
    revisions: shuffled_file("item,revision,date,change", revisions, edit rng),
    links: shuffled_file("from,from_revision,to,to_revision", links, edit rng),
    results: shuffled_file("test,revision,date,outcome", results, edit rng),
  }
}

// Adds an item with one revision, and a link to it.
fn add_below(edit files: Files, from: Str, revision: Int, kind: Str) -> Text {
  id = "new-{kind}-for-{from}"
  files.items.add("\n{id},{kind},,")
  files.revisions.add("\n{id},1,2026-02-01,")
  files.links.add("\n{from},{revision},{id},1")
  id
}

// `files` were written from that dossier.
pub fn record_as_done(edit files: Files, dossier: Dossier, chore: Chore) {
  item = dossier.items[chore.at]
  if chore.link is some(link) {
    target = dossier.items[link.target]
    row = "{item.id},{link.source_revision},{target.id},{link.target_revision}"
    approved = "{item.id},{newest(item)},{target.id},{newest(target)}"
    files.links =
      files.links.lines().map(line => if line == row { approved } else { Text(line) }).join("\n")
    return
  }

  var id = Text(item.id), revision = newest(item)
  if item.kind is :hazard {
    (id, revision) = (add_below(edit files, id, revision, "requirement"), 1)
  }

  if item.kind is not :test {
    (id, revision) = (add_below(edit files, id, revision, "test"), 1)
  }

  files.results.add("\n{id},{revision},2026-02-01,pass")
}
