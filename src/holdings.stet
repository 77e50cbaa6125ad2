// Characters and cells that are in one place: on a server, or in a parcel between two servers.
import ./character { Character }
import ./grid { Cell }

pub type Holdings {
  pub readonly characters: Map<Text, Character> = Map(),
  pub readonly cells: Set<Cell> = Set(),
}

// Names a part of some holdings.
pub data Selection { names: Set<Text> = Set(), cells: Set<Cell> = Set() }

pub fn Selection.add_all(edit self, other: Selection) {
  @names.add_all(other.names)
  @cells.add_all(other.cells)
}

pub fn Holdings.new(take characters: Map<Text, Character>, take cells: Set<Cell>) -> Holdings {
  Holdings { characters, cells }
}

// Returns the names in alphabetical order, which doesn't depend on when each character arrived.
pub fn Holdings.names(self) -> List<Text> { @characters.keys().sorted() }

pub fn Holdings.everything(self) -> Selection {
  Selection { names: Set.of(@characters.keys()), cells: @cells }
}

// Moves what's selected into new holdings.
pub fn Holdings.split_off(edit self, selection: Selection) -> Holdings {
  part = Holdings {
    characters: @characters.filter((name, _) => selection.names.has(name)),
    cells: @cells.intersection(selection.cells),
  }

  @characters.retain((name, _) => not selection.names.has(name))
  @cells.retain(cell => not selection.cells.has(cell))
  part
}

pub fn Holdings.absorb(edit self, other: Holdings) {
  for name, character in other.characters { @characters[name] = character }
  @cells.add_all(other.cells)
}

pub fn Holdings.advance(edit self, name: Str) { @characters[name].advance() }
