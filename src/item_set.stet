// A set of items that's cheap to put in every packet. Its copies share their buckets, so removing
// an item copies one bucket, and not every item that a server has.
import ./grid { Cell }
import ./world { Item }

const bucket_count = 8191

pub type ItemSet { buckets: Frozen<Map<Int, Frozen<Set<Item>>>> }

// Tiles that are close together fall in different buckets.
fn bucket_of(item: Item) -> Int { (item.at.x + 90 * item.at.y) % bucket_count }

pub fn ItemSet.new() -> ItemSet { ItemSet { buckets: Frozen.of(Map()) } }

pub fn ItemSet.has(self, item: Item) -> Bool {
  @buckets.get(bucket_of(item)) is some(bucket) and bucket.has(item)
}

fn ItemSet.add(edit self, item: Item) {
  claim every other: Item { @has(other) == (other == item or (old self).has(other)) }

  @buckets.edit_value(buckets => {
    buckets
      .get_or_insert_by(bucket_of(item), () => Frozen.of(Set()))
      .edit_value(set => { _ = set.add(item) })
  })
}

pub fn ItemSet.add_all(edit self, cells: Map<Cell, List<Item>>) {
  claim every item: Item {
    if (old self).has(item) { @has(item) }
  }

  claim every _, items in cells {
    every item in items { @has(item) }
  }

  for _, items in cells {
    for item in items { @add(item) }
  }
}

pub fn ItemSet.remove(edit self, item: Item) {
  claim every other: Item { @has(other) == (other != item and (old self).has(other)) }

  @buckets.edit_value(buckets => {
    edit bucket = buckets.get(bucket_of(item)) else return
    _ = bucket.edit_value(set => set.swap_remove(item))
  })
}
