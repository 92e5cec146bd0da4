// All of a device's items, joined by their links.
import ./item { Item, Link, is_superseded }

// Each item comes after everything that it links to. So no branch goes round in a circle, and one
// pass from the front meets an item only after all that's beneath it.
pub data Dossier { items: List<Item> }
  where every at, item in items {
    (item.kind is not :test or item.links.is_empty())
      and every link in item.links { link.target < at }
  }

// Names a link by the position of the item that it starts from, and its place among that item's
// links.
pub data LinkId { source: Size, index: Size }

pub spec fn is_out_of_date(dossier: Dossier, source: Item, link: Link) -> Bool {
  is_superseded(source, link.source_revision)
    or link.target < dossier.items.size
      and is_superseded(dossier.items[link.target], link.target_revision)
}

// Whether `to` is `from`, or is on a branch beneath it.
pub spec fn reaches(dossier: Dossier, from: Int, to: Int) -> Bool {
  decreases from

  0 <= from < dossier.items.size
    and (from == to or any link in dossier.items[from].links { reaches(dossier, link.target, to) })
}

pub fn Dossier.is_stale(self, source: Item, link: Link) -> Bool {
  require link.target < @items.size
  claim result == is_out_of_date(self, source, link)

  link.source_revision < source.current_revision()
    or link.target_revision < @items[link.target].current_revision()
}

pub fn Dossier.link(self, id: LinkId) -> Link { @items[id.source].links[id.index] }

pub fn Dossier.ends(self, id: LinkId) -> [Size; 2] { [id.source, @link(id).target] }

pub fn Dossier.is_stale_id(self, id: LinkId) -> Bool { @is_stale(@items[id.source], @link(id)) }
