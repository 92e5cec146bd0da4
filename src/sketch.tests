// Builds small dossiers for tests, by hand or from generated values.
import random
import time { Date }
import ./dossier { Dossier }
import ./item { Item, Kind, Link, Outcome, Revision, RevisionNumber, Run, Standing }
import ./model
import ./name { Name }

pub fn day(number: Int) -> Date {
  Date.of(2026, 1, number) else panic("that's a day in January")
}

// An item that's built by hand has revisions 1 and 2.
fn item_at(at: Size, kind: Kind) -> Item {
  Item {
    id: Name("{kind.name}-{at}"),
    kind,
    subsystem: if at % 2 == 0 { "even" } else { "odd" },
    title: "about {at}",
    row: at,
    revisions: [
      Revision { number: 1, date: day(1), change: "" },
      Revision { number: 2, date: day(2), change: "" },
    ],
  }
}

pub fn current(target: Size) -> Link { Link { target, source_revision: 2, target_revision: 2 } }
pub fn stale(target: Size) -> Link { Link { target, source_revision: 2, target_revision: 1 } }

// Each of these adds an item and returns its position.
pub fn add_test(edit items: List<Item>, standing: Standing) -> Size {
  runs: List<Run> = match standing {
    :passing => [Run { revision: 2, date: day(3), outcome: :pass }]
    :failing => [Run { revision: 2, date: day(3), outcome: :fail }]
    :outdated => [Run { revision: 1, date: day(1), outcome: :pass }]
    :never_run => []
  }

  items.push(Item { ..item_at(items.size, :test), runs })
  items.size - 1
}

pub fn add_requirement(edit items: List<Item>, links: [Link]) -> Size {
  items.push(Item { ..item_at(items.size, :requirement), links })
  items.size - 1
}

pub fn add_hazard(edit items: List<Item>, links: [Link]) -> Size {
  items.push(Item { ..item_at(items.size, :hazard), links })
  items.size - 1
}

// Each u8 is cut down to a few choices, so that revisions, days and targets often coincide.
pub data Plan { role: Role, subsystem: u8, revision: u8, other_revisions: List<u8> }
pub type Role = test(List<RunPlan>) | requirement(List<LinkPlan>) | hazard(List<LinkPlan>)
pub data RunPlan { age: u8, day: u8, outcome: u8 }
pub data LinkPlan { target: u8, source_age: u8, target_age: u8 }

// The models walk every path, and the number of those can double with each item.
pub type Plans = List<Plan> where it.size <= 14

pub const subsystem_names: List<Name> = ["even", "odd", "Other", ""]

// Most links and runs are current and most runs pass, or hardly any hazard would be supported.
fn revision_for(item: Item, age: u8) -> RevisionNumber {
  newest_first = item.revisions.map(revision => revision.number).sorted().reversed()
  newest_first[if age % 4 == 3 { (age / 4 + 1) % newest_first.size } else { 0 }]
}

// An old revision fails twice as often as the current one.
fn run_for(item: Item, plan: RunPlan) -> Run {
  revision = revision_for(item, plan.age)
  odds = if revision == model.newest(item) { 4 } else { 2 }
  Run {
    revision,
    date: day(9 + plan.day % 3),
    outcome: if plan.outcome % odds == 1 { :fail } else { :pass },
  }
}

// Each plan picks one of the earlier items that the source may link to.
fn links_for(items: [Item], source: Item, plans: [LinkPlan]) -> List<Link> {
  var targets = List<Size>(), links = List<Link>()
  for at, item in items {
    if item.kind is :requirement or item.kind is :test and source.kind is :requirement {
      targets.push(at)
    }
  }

  for plan in plans {
    if targets.is_empty() { break }
    target = targets.remove(plan.target % targets.size)
    links.push(Link {
      target,
      source_revision: revision_for(source, plan.source_age),
      target_revision: revision_for(items[target], plan.target_age),
    })
  }

  links
}

table kind_of(role: Role) -> Kind {
  :test(_)        => :test
  :requirement(_) => :requirement
  :hazard(_)      => :hazard
}

// The revisions are in no order, have gaps and may share a day. A test's come before any run, and
// another item's may come before, between or after the runs.
fn revisions_for(plan: Plan) -> List<Revision> {
  numbers = Set.of(([plan.revision] + plan.other_revisions).map(pick => Int(pick % 12)))
  step = if plan.role is :test(_) { 1 } else { 3 }
  numbers.map(number => Revision {
    number,
    date: day(1 + number * 5 / 12 * step),
    change: "edit {number}",
  })
}

pub fn dossier_of(plans: [Plan]) -> Dossier {
  var items = List<Item>()
  for plan in plans {
    var item = Item {
      ..item_at(items.size, kind_of(plan.role)),
      subsystem: subsystem_names[plan.subsystem % subsystem_names.size],
      revisions: revisions_for(plan),
    }

    match plan.role {
      :test(runs) => item.runs = runs.map(run => run_for(item, run))
      :requirement(links) | :hazard(links) => item.links = links_for(items, item, links)
    }

    items.push(item)
  }

  Dossier { items }
}

fn pick(edit rng: random.Rng) -> u8 { u8(rng.below(256)) }

// Generated plans often put a hazard before anything that it could link to. These have tests, then
// requirements and then hazards, so they're deeper and share more. Runs have odd ages, which makes
// an old revision twice as likely.
pub fn device(seed: u64) -> Dossier {
  var rng = random.new(seed), plans = List<Plan>()
  for at in 0..14 {
    count = if rng.below(12) == 0 {
      0
    } else {
      1 + rng.below(if at < 5 { 5 } else { 2 })
    }

    role: Role = if at < 5 {
      :test(List.filled_by(count, _ => RunPlan {
        age: pick(edit rng) | 1,
        day: pick(edit rng),
        outcome: pick(edit rng),
      }))
    } else {
      links = List.filled_by(count, _ => LinkPlan {
        target: pick(edit rng),
        source_age: pick(edit rng),
        target_age: pick(edit rng),
      })

      if at < 10 { :requirement(links) } else { :hazard(links) }
    }

    other_revisions = rng.bytes(rng.below(4))
    plans.push(Plan { role, subsystem: pick(edit rng), revision: pick(edit rng), other_revisions })
  }

  dossier_of(plans)
}

test "the drawn devices often have each status, and each kind of history that's easy to misjudge" {
  var seen = Map<Text, Int>()
  for seed in 0..100 {
    dossier = device(u64(seed))
    for at, item in dossier.items {
      if item.kind is :hazard { seen.increment(model.status(dossier, at).name) }
      if model.is_untraced(dossier, at) {
        seen.increment(if model.has_failed(item) { "untraced failure" } else { "untraced" })
      }

      for link in item.links.filter(each => model.is_old(dossier, at, each)) {
        for end in Set.of(model.branches(dossier, link.target).map(branch => branch.end)) {
          if not model.passes(dossier.items[end]) { continue }
          is_older = model.is_older_pass(dossier, at, link, end)
          seen.increment(if is_older { "older pass" } else { "newer pass" })
        }
      }

      if model.is_outdated(item) { seen.increment("outdated") }
      if not model.late_failures(item).is_empty() { seen.increment("old revision failed later") }
      last = model.last_run(item, model.newest(item)) else continue
      for run in item.runs.filter(other => other.outcome != last.outcome) {
        if run.date > last.date { seen.increment("old revision run later") }
        if run.revision != last.revision { continue }
        seen.increment(if run.date == last.date { "same day" } else { "now a {last.outcome.name}" })
      }
    }
  }

  expect seen.size == 14
  seen.retain((_, count) => count < 10)
  expect seen == Map()
}
