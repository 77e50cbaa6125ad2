// Reads and checks a world file. README.md describes the format.
import ./character { Attack, Character, Encounter, Route, Step }
import ./grid { Cell, Count, Grid, Positive, Tile }
import ./items { Item }
import ./world { Crash, Cut, Period, Rules, ServerId, Terrain, World }
import ./world_line { Line, Mistake, split_lines }

const default_margin = 2
const default_crowd = 8
const default_health = 20

table Keyword | may_repeat: Bool {
  terrain     | true
  cell        | false
  owners      | true
  margin      | false
  crowd       | false
  takeover    | false
  item        | true
  character   | true
  route       | true
  fight       | true
  crash       | true
  cut         | true
}

// The lines of each kind. Reading them kind by kind lets a file give them in any order.
type Sections { lines: Map<Keyword, List<Line>> = Map() }

fn Sections.of(text: Str) -> Sections {
  var sections = Sections {}
  for line in take split_lines(text) {
    keyword = Keyword.from_name(line.keyword)
      else fail line.mistake("no line begins with \"{line.keyword}\"")
    edit lines = sections.lines.get_or_insert(keyword, [])
    if not keyword.may_repeat and not lines.is_empty() {
      fail line.mistake("there's already a \"{keyword.name}\" line")
    }

    lines.push(line)
  }

  sections
}

// Calls `read` on each line of one kind, and checks that it has left no word unread.
fn Sections.each(self, keyword: Keyword, read: fn(edit Line) fails Mistake) {
  for unread in @lines.get(keyword) else return {
    var line = copy unread
    read(edit line)
    line.finish()
  }
}

pub fn parse(text: Str) -> World {
  sections = Sections.of(text)
  terrain = read_terrain(sections)
  rules = read_rules(sections, terrain)
  var world = World { rules, terrain, owners: read_owners(sections, rules.grid) }

  sections.each(:item, line => read_item(edit line, edit world))
  sections.each(:character, line => read_character(edit line, edit world))
  sections.each(:route, line => read_route(edit line, edit world))
  sections.each(:fight, line => read_fight(edit line, edit world))
  world.characters = in_name_order(take world.characters)

  servers = world.servers()
  sections.each(:crash, line => world.crashes.push(read_crash(edit line, servers)))
  sections.each(:cut, line => world.cuts.push(read_cut(edit line, servers)))
  world
}

// The order in which characters came to a server breaks some ties, as fights.groups explains. So
// the order that they start in mustn't depend on the file's.
fn in_name_order(take characters: Map<Text, Character>) -> Map<Text, Character> {
  var named = characters.into_list()
  named.sort_by(((name, _)) => name[..])
  Map.of_pairs(named)
}

fn parse_terrain_row(word: Str) -> List<Terrain>? {
  var row = List<Terrain>()
  for symbol in word.chars {
    row.push(try Terrain.all.first_where(kind => kind.symbol == symbol))
  }

  row
}

fn read_terrain(sections: Sections) -> List<List<Terrain>> {
  var rows = List<List<Terrain>>()
  sections.each(:terrain, line => {
    row = line.read("a row of . = # and ~", parse_terrain_row)
    if rows.first() is some(first) and first.size != row.size {
      fail line.mistake("this row is {row.size} wide, but the first is {first.size}")
    }

    rows.push(row)
  })

  rows
}

fn read_rules(sections: Sections, terrain: [List<Terrain>]) -> Rules {
  first_row = terrain.first() else fail Mistake { line: none, message: "there's no terrain" }
  too_large = Mistake { line: none, message: "the map is over a billion tiles across" }
  var grid = Grid {
    width: Positive.of(first_row.size) else fail too_large,
    height: Positive.of(terrain.size) else fail too_large,
    cell_width: 1,
    cell_height: 1,
  }

  sections.each(:cell, line => {
    grid.cell_width = line.positive()
    line.skip("by")
    grid.cell_height = line.positive()
  })

  var rules = Rules { grid, margin: default_margin, crowd: default_crowd }
  sections.each(:margin, line => rules.margin = line.count())
  sections.each(:crowd, line => rules.crowd = line.count())
  sections.each(:takeover, line => {
    line.skip("after")
    rules.takeover_after = line.positive()
  })

  rules
}

fn parse_servers(word: Str) -> List<ServerId>? {
  letters = word.char_list()
  if letters.all(letter => letter is 'A'..='Z') { letters } else { none }
}

fn read_owners(sections: Sections, grid: Grid) -> Map<Cell, ServerId> {
  var owners = Map<Cell, ServerId>(), row = 0
  sections.each(:owners, line => {
    servers = line.read("a capital letter for each cell", parse_servers)
    if servers.size != grid.columns() {
      fail line.mistake("expected {grid.columns()} owners in a row, but found {servers.size}")
    }

    for column, server in servers { owners[Cell { column, row }] = server }
    row += 1
  })

  if row != grid.rows() {
    rows = grid.rows().with_noun("row", "rows")
    fail Mistake { line: none, message: "expected {rows} of owners, but found {row}" }
  }

  owners
}

fn read_walkable_tile(edit line: Line, world: World) -> Tile {
  tile = line.tile()
  if not world.rules.grid.has(tile) { fail line.mistake("{tile} is off the map") }
  terrain = world.terrain_at(tile)
  if not terrain.is_walkable { fail line.mistake("{tile} is {terrain.name}") }
  tile
}

fn read_item(edit line: Line, edit world: World) {
  name = line.name()
  line.skip("at")
  var item = Item { name, at: read_walkable_tile(edit line, world) }
  if line.accept("from") { item.from = line.positive() }
  world.items.push(item)
}

fn read_known_name(edit line: Line, world: World) -> Text {
  name = line.name()
  if not world.characters.has(name) { fail line.mistake("there's no character called {name}") }
  name
}

fn read_character(edit line: Line, edit world: World) {
  name = line.name()
  if world.characters.has(name) {
    fail line.mistake("there's already a character called {name}")
  }

  line.skip("at")
  var character = Character { at: read_walkable_tile(edit line, world), health: default_health }
  if line.accept("health") { character.health = line.positive() }
  if line.accept("carrying") {
    character.inventory.push(line.name())
    while not line.is_finished() { character.inventory.push(line.name()) }
  }

  world.characters[name] = character
}

fn read_route(edit line: Line, edit world: World) {
  name = read_known_name(edit line, world)
  if not world.characters[name].route.steps.is_empty() {
    fail line.mistake("{name} already has a route")
  }

  var steps: List<Step> = [read_step(edit line, world)], repeats = false
  while not line.is_finished() and not repeats {
    if line.accept("repeat") { repeats = true } else { steps.push(read_step(edit line, world)) }
  }

  route = Route { steps: Frozen.of(steps), repeats }
  check_route(line, world, world.characters[name].at, route)
  world.characters[name].route = route
}

fn read_step(edit line: Line, world: World) -> Step {
  if line.accept("wait") { return :wait(line.positive()) }
  if line.accept("take") { return :pick_up(line.name()) }
  :walk(read_walkable_tile(edit line, world))
}

// Walks the whole route once here, so that servers needn't look at the terrain.
fn check_route(line: Line, world: World, start: Tile, route: Route) {
  var goals = route.steps.filter_map(step => if step is :walk(goal) { goal } else { none })
  if route.repeats and not goals.is_empty() { goals.push(goals[0]) }

  var at = start
  for goal in goals {
    while at != goal {
      at = at.step_toward(goal)
      terrain = world.terrain_at(at)
      if not terrain.is_walkable {
        fail line.mistake("the way to {goal} runs into {terrain.name} at {at}")
      }
    }
  }
}

fn read_fight(edit line: Line, edit world: World) {
  attacker = read_known_name(edit line, world)
  foe = read_known_name(edit line, world)
  if foe == attacker {
    fail line.mistake("{attacker} can't be on both sides of a fight")
  }

  period = read_period(edit line)
  attack = Attack { foe, rounds: period.ticks, is_running: line.accept("running") }
  world.characters[attacker].encounters.push(Encounter { start: period.start, attack })
}

fn read_server(edit line: Line, servers: [ServerId]) -> ServerId {
  line.read<ServerId>("one of the owners", word => servers.first_where(id => "{id}" == word))
}

fn read_period(edit line: Line) -> Period {
  line.skip("at")
  start = line.positive()
  line.skip("for")
  Period { start, ticks: line.positive() }
}

fn read_crash(edit line: Line, servers: [ServerId]) -> Crash {
  Crash { server: read_server(edit line, servers), period: read_period(edit line) }
}

fn read_cut(edit line: Line, servers: [ServerId]) -> Cut {
  ends = (read_server(edit line, servers), read_server(edit line, servers))
  if ends.0 == ends.1 { fail line.mistake("a server can't be cut off from itself") }
  Cut { ends, period: read_period(edit line) }
}
