// A map that's cheap to put in every packet. Its copies share their buckets, so a change copies one
// bucket and the two short lists that lead to it, however many entries there are.

// A few keys should have each number, and preferably ones that are often used together.
pub trait Bucketed { bucket(self) -> u16 }

// A bucket's high byte chooses its shelf, and its low byte its place on that shelf.
type Slots<T> = List<Frozen<T>?>

pub type SharedMap<K: Key + Bucketed + Copy + Owned, V: Copy + Owned> {
  shelves: Frozen<Slots<Slots<Map<K, V>>>>,
}

pub fn SharedMap.new<K: Key + Bucketed + Copy + Owned, V: Copy + Owned>() -> SharedMap<K, V> {
  SharedMap { shelves: Frozen.of([]) }
}

pub fn SharedMap.get(self, key: K) -> read V? {
  bucket = key.bucket()
  shelf = try slot(@shelves, bucket / 256)
  (try slot(shelf, bucket % 256)).get(key)
}

pub fn SharedMap.has(self, key: K) -> Bool { @get(key) is not none }

pub fn SharedMap.put(edit self, key: K, value: V) {
  claim every other: K {
    identical(@get(other), if other == key { value } else { (old self).get(other) })
  }

  @edit_bucket(key.bucket(), entries => entries[key] = value)
}

pub fn SharedMap.remove(edit self, key: K) {
  claim every other: K {
    identical(@get(other), if other == key { none } else { (old self).get(other) })
  }

  @edit_bucket(key.bucket(), entries => { entries.swap_remove(key) })
}

inline fn SharedMap.edit_bucket(edit self, bucket: u16, change: nonblocking fn(edit Map<K, V>)) {
  @shelves.edit_value(shelves => {
    filled_slot(edit shelves, bucket / 256, []).edit_value(shelf => {
      filled_slot(edit shelf, bucket % 256, Map()).edit_value(change)
    })
  })
}

fn slot<T: Owned>(slots: Slots<T>, index: u16) -> read Frozen<T>? { try slots.get(index) }

fn filled_slot<T: Copy + Owned>(edit slots: Slots<T>, index: u16, take empty: T) -> edit Frozen<T> {
  slots.grow_to(Int(index) + 1, none)
  if slots[index] is none { slots[index] = Frozen.of(empty) }
  slots[index] else panic("it has just been filled")
}
