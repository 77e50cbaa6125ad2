// Two keys may share a bucket, only a shelf, or neither.
data Number { shelf: Bit, place: Bit, entry: Bit }
type Bit = Int where 0 <= it <= 1

Number is Bucketed {
  fn bucket(self) -> u16 { u16(@shelf * 256 + @place) }
}

type Change = put(Number, u8) | remove(Number)

test "a shared map agrees with a plain one, and so does each earlier copy" (changes: List<Change>) {
  var map = SharedMap<Number, u8>.new(), plain = Map<Number, u8>()
  var copies = List<(SharedMap<Number, u8>, Map<Number, u8>)>()
  for change in changes {
    match change {
      :put(key, value) => {
        map.put(key, value)
        plain[key] = value
      }
      :remove(key) => {
        map.remove(key)
        plain.swap_remove(key)
      }
    }

    copies.push((map, plain))
  }

  for (kept, expected) in copies {
    for n in 0..8 {
      key = Number { shelf: n / 4, place: n / 2 % 2, entry: n % 2 }
      expect kept.get(key) == expected.get(key)
    }
  }
}
