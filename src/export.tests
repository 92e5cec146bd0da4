// Writes a dossier as its four files, with the rows of each in a random order.
import random
import ./dossier { Dossier }
import ./load { Files }

fn shuffled_file(header: Str, take rows: List<Text>, edit rng: random.Rng) -> Text {
  rng.shuffle(edit rows)
  "{header}\n{rows.join("\n")}"
}

pub fn files_of(dossier: Dossier, seed: u64) -> Files {
  var items = List<Text>(), revisions = List<Text>(), links = List<Text>(), results = List<Text>()
  for item in dossier.items {
    items.push("{item.id},{item.kind.name},{item.subsystem},{item.title}")
    for revision in item.revisions {
      revisions.push("{item.id},{revision.number},{revision.date},{revision.change}")
    }

    for run in item.runs {
      results.push("{item.id},{run.revision},{run.date},{run.outcome.name}")
    }

    for link in item.links {
      target = dossier.items[link.target]
      links.push("{item.id},{link.source_revision},{target.id},{link.target_revision}")
    }
  }

  var rng = random.new(seed)
  Files {
    items: shuffled_file("id,kind,subsystem,title", items, edit rng),
    revisions: shuffled_file("item,revision,date,change", revisions, edit rng),
    links: shuffled_file("from,from_revision,to,to_revision", links, edit rng),
    results: shuffled_file("test,revision,date,outcome", results, edit rng),
  }
}
