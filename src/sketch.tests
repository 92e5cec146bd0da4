// Builds small dossiers for tests, by hand or from generated values.
import time { Date }
import ./dossier { Dossier }
import ./item { Item, Kind, Link, Outcome, Revision, Run, Standing }

pub fn day(number: Int) -> Date {
  Date.of(2026, 1, number) else panic("that's a day in January")
}

// Every item has revisions 1 and 2.
fn item_at(at: Size, kind: Kind) -> Item {
  Item {
    id: "{kind.name}-{at}",
    kind,
    subsystem: if at % 2 == 0 { "even" } else { "odd" },
    title: "",
    revisions: [
      Revision { number: 1, date: day(1), change: "" },
      Revision { number: 2, date: day(2), change: "" },
    ],
  }
}

pub fn current(target: Size) -> Link { Link { target, source_revision: 2, target_revision: 2 } }
pub fn stale(target: Size) -> Link { Link { target, source_revision: 2, target_revision: 1 } }

// Each of these adds an item and returns its position.
pub fn add_test(edit items: List<Item>, standing: Standing) -> Size {
  runs: List<Run> = match standing {
    :passing => [Run { revision: 2, date: day(3), outcome: :pass }]
    :failing => [Run { revision: 2, date: day(3), outcome: :fail }]
    :outdated => [Run { revision: 1, date: day(1), outcome: :pass }]
    :never_run => []
  }

  items.push(Item { ..item_at(items.size, :test), runs })
  items.size - 1
}

pub fn add_requirement(edit items: List<Item>, links: [Link]) -> Size {
  items.push(Item { ..item_at(items.size, :requirement), links })
  items.size - 1
}

pub fn add_hazard(edit items: List<Item>, links: [Link]) -> Size {
  items.push(Item { ..item_at(items.size, :hazard), links })
  items.size - 1
}

// Most links are current and most tests pass, or hardly any generated hazard would be supported.
pub type Plan = test(standing: u8) | requirement(List<(u8, u8)>) | hazard(List<(u8, u8)>)

// The models walk every path, and the number of those can double with each item.
pub type Plans = List<Plan> where it.size <= 14

// Each choice picks an earlier item that `can_link` accepts, and which of the link's ends are old.
fn links_for(items: [Item], choices: [(u8, u8)], can_link: fn(Kind) -> Bool) -> List<Link> {
  var targets = List<Size>(), links = List<Link>()
  for at, item in items {
    if can_link(item.kind) { targets.push(at) }
  }

  for (pick, age) in choices {
    if targets.is_empty() { break }
    links.push(Link {
      target: targets.remove(pick % targets.size),
      source_revision: if age % 8 is 5 | 7 { 1 } else { 2 },
      target_revision: if age % 8 is 6 | 7 { 1 } else { 2 },
    })
  }

  links
}

pub fn dossier_of(plans: [Plan]) -> Dossier {
  var items = List<Item>()
  for plan in plans {
    _ = match plan {
      :test(pick) => add_test(edit items, Standing.all.get(pick % 8) else :passing)
      :requirement(choices) => {
        links = links_for(items, choices, kind => kind is not :hazard)
        add_requirement(edit items, links)
      }
      :hazard(choices) => {
        links = links_for(items, choices, kind => kind is :requirement)
        add_hazard(edit items, links)
      }
    }
  }

  Dossier { items }
}
