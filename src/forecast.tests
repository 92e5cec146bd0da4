import random
import ./export { files_of, record_as_done }
import ./model { Chore }
import ./sample
import ./sketch { Plans, device, dossier_of }

test "the sample's forecasts are those that were worked out by hand" {
  review = sample.pacemaker()
  (places, expected): (List<Size>, Int) = each(
    ([], 2),
    ([0], 4),
    ([0, 5], 5),
    ([0, 5, 6], 5),
    ([0, 5, 6, 7], 6),
    ([5, 6, 7], 3),
    ([0, 1, 2, 3, 4, 5, 6, 7], 10),
  )

  done = Set.of(places.map(place => review.jobs[place].flaw))
  expect supported_hazards(review.dossier, done) == expected
}

fn flaw_of(dossier: Dossier, chore: Chore) -> Flaw {
  link = chore.link else return :end(chore.at)
  index = dossier.items[chore.at].links.find(link) else panic("that's one of its links")
  :link(LinkId { source: chore.at, index })
}

test "as each job is recorded in the files, they support as many hazards as were forecast" (
  plans: Plans,
  seed: u64,
) {
  dossier = each(dossier_of(plans), device(seed))
  var files = files_of(dossier, seed), done = Set<Flaw>()
  var chores = model.chores(dossier), rng = random.new(seed)
  rng.shuffle(edit chores)
  loop {
    after = sample.review_of(files)
    expect after.jobs.size == chores.size
    expect supported_hazards(dossier, done)
      == after.hazards.count(hazard => model.status(after.dossier, hazard.at) is :supported)

    chore = chores.pop() else break
    record_as_done(edit files, dossier, chore)
    done.add(flaw_of(dossier, chore))
  }

  expect supported_hazards(dossier, done) == dossier.items.count(item => item.kind is :hazard)
}
