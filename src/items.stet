// What can be picked up, and the piles that it lies in.
import fnv
import ./grid { Tile }
import ./shared_map { Bucketed }

// An item is in its cell from the start, and goes wherever that goes. So its appearing changes
// nothing that's stored, and needs no server to be running.
pub data Item {
  name: Text,
  at: Tile,
  from: Int = 0,  // The first tick in which it lies on its tile.
}

// The items of one name on one tile, which differ only in their ticks. A take is from a pile.
pub data Pile { name: Text, at: Tile }

pub fn Item.pile(self) -> Pile { Pile { name: @name, at: @at } }

// Whether a take from that pile can find this item in that tick.
pub fn Item.lies_in(self, pile: Pile, tick: Int) -> Bool {
  @at == pile.at and @name == pile.name and @from <= tick
}

// The name counts too, since one tile may have any number of them.
pub Pile is Bucketed {
  fn bucket(self) -> u16 {
    u16.wrap(fnv.hash_32(@name)) +% u16.wrap(@at.x / 4 + 251 * (@at.y / 4))
  }
}
