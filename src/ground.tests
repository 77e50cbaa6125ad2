import ./grid { Tile }

type Few = Int where 0 <= it <= 3
data Choice { is_herb: Bool, is_left: Bool, tick: Few }
type Change = add(Choice) | pick_up(Choice)

fn Choice.pile(self) -> Pile {
  Pile { name: if @is_herb { "herb" } else { "gem" }, at: Tile { x: Int(@is_left), y: 0 } }
}

fn Choice.item(self) -> Item { Item { name: @pile().name, at: @pile().at, from: @tick } }

fn in_order(items: [Item]) -> List<Item> {
  items.sorted_by(item => (item.name[..], item.at.x, item.from))
}

test "a cell's ground agrees with a plain list, where the earliest goes first" (
  changes: List<Change>,
) {
  var ground = Ground.new(), plain = List<Item>()
  for change in changes {
    match change {
      :add(choice) => {
        ground.add(choice.item())
        plain = in_order(plain + [choice.item()])
      }
      :pick_up(choice) => {
        (pile, now) = (choice.pile(), choice.tick)
        index = plain.find_where(item => {
          item.name == pile.name and item.at == pile.at and item.from <= now
        })

        expect ground.pick_up(pile, now) == index.map(found => plain[found])
        if index is some(found) { plain.remove(found) }
      }
    }

    expect in_order(ground.items()) == plain
  }
}
