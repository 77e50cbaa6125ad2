// A set of items that's cheap to put in every packet. Its copies share their buckets, so removing
// an item copies one bucket, and not every item that a server has.
import ./grid { Cell, Tile }
import ./world { Item }

const bucket_count = 8191

// For each name and tile, it keeps just the earliest tick from which such an item lies there.
pub type ItemSet { buckets: Frozen<Map<Int, Frozen<Map<(Text, Tile), Int>>>> }

// Tiles that are close together fall in different buckets.
fn bucket_of(at: Tile) -> Int { (at.x + 90 * at.y) % bucket_count }

pub fn ItemSet.new() -> ItemSet { ItemSet { buckets: Frozen.of(Map()) } }

// Whether an item of this name lies on this tile by this tick.
pub fn ItemSet.shows(self, name: Str, at: Tile, tick: Int) -> Bool {
  @buckets.get(bucket_of(at)) is some(bucket)
    and bucket.get((copy name, at)) is some(from)
    and from <= tick
}

// Whether it has this item, or one of its name and tile that appears sooner.
pub spec fn ItemSet.has(self, item: Item) -> Bool { @shows(item.name, item.at, item.from) }

pub fn ItemSet.add(edit self, item: Item) {
  claim every other: Item {
    @has(other) == (item.is_found(other.name, other.at, other.from) or (old self).has(other))
  }

  @buckets.edit_value(buckets => {
    buckets.get_or_insert_by(bucket_of(item.at), () => Frozen.of(Map())).edit_value(bucket => {
      edit from = bucket.get_or_insert((item.name, item.at), item.from)
      from = min(from, item.from)
    })
  })
}

pub fn ItemSet.add_all(edit self, cells: Map<Cell, List<Item>>) {
  claim every item: Item {
    if (old self).has(item) { @has(item) }
  }

  claim every _, items in cells {
    every item in items { @has(item) }
  }

  for _, items in cells {
    for item in items { @add(item) }
  }
}

// Removes all of this name on this tile, whatever their ticks.
pub fn ItemSet.remove(edit self, name: Str, at: Tile) {
  claim every other: Item {
    @has(other) == ((other.name != name or other.at != at) and (old self).has(other))
  }

  @buckets.edit_value(buckets => {
    edit bucket = buckets.get(bucket_of(at)) else return
    _ = bucket.edit_value(entries => entries.swap_remove((copy name, at)))
  })
}
