// What the event log can say.
import ./grid { Cell, Tile }
import ./holdings { Holdings, Selection }
import ./items { Item }
import ./world { ServerId }

// Why a server hands something over.
pub table Reason | phrase: Str {
  strayed        | "past the margin"
  pickup         | "to pick something up"
  meeting        | "to join a fight"
  crowd          | "to spread a crowd"
  back           | "it is back"
}

pub data Traveler { name: Text, inventory: List<Text> }

// The contents of a handover, as the log lists them.
pub data Cargo { cells: List<Cell>, travelers: List<Traveler> }

pub type Event =
  | changed_cell(name: Text, from: Tile, onto: Tile)  // This is only logged at a border.
  | gave(Cargo, to: ServerId, Reason)
  | took(Cargo, from: ServerId)
  | took_over(Cargo, from: ServerId)
  | picked_up(name: Text, item: Text)
  | found_nothing(name: Text, item: Text)
  | attacked(name: Text, foe: Text)
  | stopped_attacking(name: Text, foe: Text)
  | fell(name: Text)
  | crashed
  | restarted

// Whether the events tell this character that it finds no such item on the tile where it stands,
// though the item's tick has come.
pub spec fn tells_of_miss(
  events: [Event],
  holdings: Holdings,
  name: Text,
  item: Item,
  now: Int,
) -> Bool {
  events.has(:found_nothing(name, item.name))
    and item.from <= now
    and holdings.characters.get(name) is some(character)
    and character.at == item.at
}

// Whether nobody finds nothing in these events who didn't in the earlier ones.
pub spec fn adds_no_miss(events: [Event], before: [Event]) -> Bool {
  every name: Text, item: Text {
    if events.has(:found_nothing(name, item)) { before.has(:found_nothing(name, item)) }
  }
}

pub data Entry { tick: Int, server: ServerId, event: Event }

pub fn Cargo.of(holdings: Holdings, selection: Selection) -> Cargo {
  Cargo {
    cells: selection.cells.keys().sorted_by(cell => (cell.row, cell.column)),
    travelers: selection.names.keys()
      .sorted()
      .map(name => Traveler { name, inventory: holdings.characters[name].inventory }),
  }
}

pub fn inventory_text(inventory: [Text]) -> Text { "[{inventory.join(" ")}]" }

fn Cargo.text(self) -> Text {
  cells = @cells.map(cell => "{cell}")
  travelers = @travelers.map(each => "{each.name} {inventory_text(each.inventory)}")
  (cells + travelers).join(", ")
}

fn Event.text(self) -> Text {
  match self {
    :changed_cell(name, _, onto) => "{name} steps over a border to {onto}"
    :gave(cargo, to, reason) => "hands {cargo.text()} to {to}: {reason.phrase}"
    :took(cargo, from) => "takes {cargo.text()} from {from}"
    :took_over(cargo, from) => "takes over {cargo.text()} from {from}"
    :picked_up(name, item) => "{name} picks up {item}"
    :found_nothing(name, item) => "{name} finds no {item}"
    :attacked(name, foe) => "{name} attacks {foe}"
    :stopped_attacking(name, foe) => "{name} stops attacking {foe}"
    :fell(name) => "{name} falls"
    :crashed => "crashes"
    :restarted => "restarts"
  }
}

pub fn Entry.text(self) -> Text { "{"{@tick}".pad_start(4)} {@server}  {@event.text()}" }
