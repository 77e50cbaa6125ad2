// Five lines, so a line that a test adds is line 6.
const small: Str = """
  terrain ..#..
  terrain ==.~.  // A comment.
  cell 3 by 2
  owners BA
  character ann at 0,0 health 7 carrying bread bread coin

  """

// Returns the mistake as "LINE: MESSAGE", or "" if there's none.
fn mistake_in(text: Str) -> Text {
  _ = parse(text) catch e { return "{e.line else 0}: {e.message}" }
  ""
}

fn mistake_after(lines: Str) -> Text { mistake_in("{small}{lines}") }

test "a world is read, whatever the order of its lines" {
  world = parse("route ann 1,1 wait 3 0,0 repeat\r\nmargin 0\n\n{small}")
  expect world.rules.grid == Grid { width: 5, height: 2, cell_width: 3, cell_height: 2 }
  expect world.rules.margin == 0
  expect world.terrain_at(Tile { x: 3, y: 1 }) == :water
  expect world.owners[Cell { column: 1, row: 0 }] == 'A'
  expect world.servers() == ['A', 'B']

  steps: List<Step> = [:walk(Tile { x: 1, y: 1 }), :wait(3), :walk(Tile { x: 0, y: 0 })]
  expect world.characters["ann"] == Character {
    at: Tile { x: 0, y: 0 },
    health: 7,
    inventory: ["bread", "bread", "coin"],
    route: Route { steps: Frozen.of(steps), repeats: true },
  }
}

test "what's left out has a default" {
  world = parse("\u{feff}terrain ..\nowners AB\ncharacter bob at 1,0")
  expect world.rules.grid == Grid { width: 2, height: 1, cell_width: 1, cell_height: 1 }
  expect world.rules.margin == 2 and world.rules.crowd == 8 and world.characters["bob"].health == 20
}

test "mistakes in the map are reported" {
  expect mistake_in("") == "0: there's no terrain"
  expect mistake_after("fly") == `6: no line begins with "fly"`
  expect mistake_after("terrain ..") == "6: this row is 2 wide, but the first is 5"
  expect mistake_after("terrain ..x..") == `6: expected a row of . = # and ~, but found "..x.."`
  expect mistake_after("cell 1 by 1") == `6: there's already a "cell" line`
  expect mistake_after("owners A") == "6: expected 2 owners in a row, but found 1"
  expect mistake_after("owners ab") == `6: expected a capital letter for each cell, but found "ab"`
  expect mistake_after("owners AB") == "0: expected 1 row of owners, but found 2"
  expect mistake_after("margin -1") == `6: expected a number from 0 to a billion, but found "-1"`
  expect mistake_after("margin 1 2") == `6: expected the end of the line, but found "2"`
}

test "a takeover line gives a number from 1 to a billion, once" {
  expect parse(small).rules.takeover_after is none
  ticks = each(1, 1_000_000_000)
  expect parse("{small}takeover after {ticks}").rules.takeover_after == ticks

  wrong = each("0", "-1", "1000000001", "soon")
  expect mistake_after("takeover after {wrong}")
    == "6: expected a number from 1 to a billion, but found \"{wrong}\""
  expect mistake_after("takeover 3") == `6: expected "after", but found "3"`
  expect mistake_after("takeover after 3\ntakeover after 3")
    == `7: there's already a "takeover" line`
}

test "an item line may end with a tick from 1 to a billion" {
  expect parse("{small}item gem at 1,0").items[0].from == 0
  tick = each(1, 1_000_000_000)
  expect parse("{small}item from at 1,0 from {tick}").items
    == [Item { name: "from", at: Tile { x: 1, y: 0 }, from: tick }]

  wrong = each("0", "-1", "1000000001", "1.5", "soon")
  expect mistake_after("item gem at 1,0 from {wrong}")
    == "6: expected a number from 1 to a billion, but found \"{wrong}\""
  expect mistake_after("item gem at 1,0 from")
    == "6: expected a number from 1 to a billion, but found the end of the line"
  expect mistake_after("item gem at 1,0 from 3 from 4")
    == `6: expected the end of the line, but found "from"`
}

test "mistakes in a character or an item are reported" {
  expect mistake_after("character ann at 1,0") == "6: there's already a character called ann"
  expect mistake_after("character 9 at 1,0") == `6: expected a name, but found "9"`
  expect mistake_after("character bob") == `6: expected "at", but found the end of the line`
  expect mistake_after("character bob at 5,0") == "6: 5,0 is off the map"
  expect mistake_after("item gem at 3,1") == "6: 3,1 is water"
  expect mistake_after("character bob at 2,0") == "6: 2,0 is wall"
}

test "mistakes in a route are reported" {
  expect mistake_after("route bob 1,0") == "6: there's no character called bob"
  expect mistake_after("route ann 1,0\nroute ann 1,0") == "7: ann already has a route"
  expect mistake_after("route ann 1,0 repeat 0,0")
    == `6: expected the end of the line, but found "0,0"`
  expect mistake_after("route ann 4,0") == "6: the way to 4,0 runs into wall at 2,0"

  // Only the way back to the start is blocked.
  expect mistake_after("route ann 0,0 2,1 4,0") == ""
  expect mistake_after("route ann 0,0 2,1 4,0 repeat") == "6: the way to 0,0 runs into wall at 2,0"
}

test "mistakes in a fight or a fault are reported" {
  expect mistake_after("fight ann bob at 1 for 1") == "6: there's no character called bob"
  expect mistake_after("fight ann ann at 1 for 1") == "6: ann can't be on both sides of a fight"
  expect mistake_after("crash C at 1 for 1") == `6: expected one of the owners, but found "C"`
  expect mistake_after("crash A at 0 for 1")
    == `6: expected a number from 1 to a billion, but found "0"`
  expect mistake_after("cut A A at 1 for 1") == "6: a server can't be cut off from itself"
}

test "a damaged file is read or refused, and never panics" (position: u16, new_byte: u8?) {
  var bytes = copy "{small}margin 1\nroute ann 2,1 wait 2 4,0\ncut A B at 1 for 2".bytes
  index = Int(position) % bytes.size
  if new_byte is some(byte) { bytes[index] = byte } else { bytes.truncate(index) }
  _ = mistake_in(bytes.utf8_lossy())
}
