// Makes the random worlds that other tests run.
import random
import ./network { Conditions }
import ./simulation { Simulation }
import ./world { ServerId, World }
import ./world_file

// The map is small, so that characters keep meeting each other and the borders.
pub const side = 12

pub data Extras {
  has_faults: Bool = false,   // Scripted crashes and cut links, which are over by tick 90.
  has_patrols: Bool = false,  // Routes that repeat, so the world never comes to rest.
  has_takeovers: Bool = false,
  has_late_items: Bool = false,  // Items with a `from`, and gatherers who keep looking for them.
}

pub const all_extras = Extras {
  has_faults: true,
  has_patrols: true,
  has_takeovers: true,
  has_late_items: true,
}

pub fn any_tile(edit rng: random.Rng) -> Text { "{rng.below(side)},{rng.below(side)}" }

// With a side of 5 or 7, the last cells are cut short.
fn any_cell_side(edit rng: random.Rng) -> Int { [1, 3, 4, 5, 6, 7][rng.below(6)] }

pub fn any_map(edit rng: random.Rng, servers: Int) -> Text {
  width = any_cell_side(edit rng)
  height = if rng.chance(0.5) { width } else { any_cell_side(edit rng) }
  var text = "terrain {".".repeat(side)}\n".repeat(side)
  text.add("cell {width} by {height}\nmargin {rng.below(4)}\ncrowd {rng.below(6)}\n")
  for _ in 0..side.ceil_div(height) {
    owners = List.filled_by(side.ceil_div(width), _ => "{Char(u8('A') + u8(rng.below(servers)))}")
    text.add("owners {owners.join("")}\n")
  }

  text
}

// A few spots draw everyone, and each has items to race for.
fn any_script(edit rng: random.Rng, extras: Extras) -> Text {
  spots = List.filled_by(4, _ => any_tile(edit rng))
  var text = spots.map(spot => "item gem at {spot}\nitem gem at {spot}\n").join("")
  count = rng.between(2, 12)
  for n in 0..count {
    text.add("character c{n} at {any_tile(edit rng)} health {rng.between(1, 40)} carrying own{n}\n")
    is_patrol = extras.has_patrols and rng.chance(0.6)
    steps = if is_patrol and rng.chance(0.5) {
      any_beat(edit rng)
    } else {
      any_steps(edit rng, spots)
    }

    text.add("route c{n} {steps}{if is_patrol { " repeat" } else { "" }}\n")

    for _ in 0..rng.below(4) {
      text.add("fight c{n} c{(n + rng.between(1, count - 1)) % count}")
      text.add(" at {rng.between(1, 40)} for {rng.between(1, 12)}")
      text.add(if rng.chance(0.5) { " running\n" } else { "\n" })
    }
  }

  text
}

fn any_steps(edit rng: random.Rng, spots: [Text]) -> Text {
  steps: List<Text> = List.filled_by(rng.between(1, 6), _ => match rng.below(4) {
    0 => any_tile(edit rng)
    1 => "wait {rng.between(1, 5)}"
    2 => "{spots[rng.below(4)]}"
    else => "{spots[rng.below(4)]} take gem"
  })

  steps.join(" ")
}

// Paces between two tiles that are a few steps apart.
fn any_beat(edit rng: random.Rng) -> Text {
  (x, y) = (rng.below(side - 3), rng.below(side - 3))
  "{x},{y} {x + rng.below(4)},{y + rng.below(4)}"
}

// Some faults are over before the peers notice, and some overlap.
pub fn any_faults(edit rng: random.Rng, servers: [ServerId]) -> Text {
  var text = ""
  for _ in 0..rng.between(1, 8) {
    (one, other) = (servers[rng.below(servers.size)], servers[rng.below(servers.size)])
    text.add(if one == other { "crash {one}" } else { "cut {one} {other}" })
    text.add(
      " at {rng.between(1, 50)} for {rng.between(1, if rng.chance(0.5) { 6 } else { 40 })}\n"
    )
  }

  text
}

// Nobody walks, and each attacks someone in reach for longer than any test runs. So fights grow
// into chains that stretch over several servers' ground.
pub fn any_brawl(edit rng: random.Rng) -> Text {
  tiles = List.filled_by(20, _ => (rng.below(side), rng.below(side)))
  var text = ""
  for n, (x, y) in tiles {
    text.add("character c{n} at {x},{y} health 100000\n")
    var foes = List<Int>()
    for other, (u, v) in tiles {
      if other != n and (x - u).abs() <= 2 and (y - v).abs() <= 2 { foes.push(other) }
    }

    foe = rng.choice(foes) else continue
    text.add("fight c{n} c{foe} at {rng.between(1, 30)} for 1000\n")
  }

  text
}

fn any_beat_within(edit rng: random.Rng, margin: Int) -> (Text, Text) {
  (x, y) = (rng.between(margin, side - margin - 1), rng.between(margin, side - margin - 1))
  ("{x},{y}", "{x + rng.between(-margin, margin)},{y + rng.between(-margin, margin)}")
}

// Each paces for ever from where it starts, over a beat that's no longer than the margin is wide.
pub fn any_pacers(edit rng: random.Rng, margin: Int) -> Text {
  var text = ""
  for n in 0..rng.between(3, 20) {
    (home, far_end) = any_beat_within(edit rng, margin)
    text.add("character c{n} at {home}\nroute c{n} {far_end} {home} repeat\n")
  }

  text
}

// Each paces as above, with a take at both ends of its beat, where a few herbs may lie.
pub fn any_gatherers(edit rng: random.Rng, margin: Int) -> Text {
  var text = ""
  for n in 0..rng.between(1, 10) {
    (home, far_end) = any_beat_within(edit rng, margin)
    text.add("character c{n} at {home}\n")
    text.add("route c{n} {far_end} take herb {home} take herb repeat\n")
    for tile in [home, far_end] {
      text.add("item herb at {tile}\n".repeat(rng.below(3)))
      text.add("item gem at {tile}\n".repeat(rng.below(2)))
    }
  }

  text
}

// Gems appear where others have lain, and herbs on the beats of gatherers. Ticks may well be
// shared.
fn any_late_items(edit rng: random.Rng, world: World) -> Text {
  var text = ""
  for item in world.items {
    if rng.chance(0.5) {
      text.add("item gem at {item.at} from {rng.between(1, 40)}\n")
    }
  }

  for n in 0..rng.between(1, 3) {
    (home, far_end) = any_beat_within(edit rng, world.rules.margin)
    text.add("character g{n} at {home}\nroute g{n} {far_end} take herb {home} take herb repeat\n")
    for _ in 0..rng.between(1, 4) {
      line =
        "item herb at {if rng.chance(0.5) { home } else { far_end }} from {rng.between(1, 50)}\n"
      text.add(line.repeat(rng.between(1, 2)))
    }
  }

  text
}

// Everyone starts on one tile, in running fights that are full of ties, and soon stops for a take.
// So a server often has to choose among foes, among takes and among cells.
pub fn any_melee(edit rng: random.Rng) -> Text {
  home = any_central_tile(edit rng)
  var text = ""
  for n in 0..8 {
    text.add("character c{n} at {home} health {rng.between(3, 60)}\n")
    spot = any_central_tile(edit rng)
    text.add("route c{n} {spot} take gem {any_central_tile(edit rng)} take gem repeat\n")
    text.add("item gem at {spot}\nitem gem at {spot} from {rng.between(1, 20)}\n")
    for _ in 0..rng.below(5) {
      text.add("fight c{n} c{(n + rng.between(1, 3)) % 8} at {rng.between(1, 3)}")
      text.add(" for {rng.between(6, 8)}{if rng.chance(0.9) { " running" } else { "" }}\n")
    }
  }

  text
}

fn any_central_tile(edit rng: random.Rng) -> Text { "{rng.between(4, 7)},{rng.between(4, 7)}" }

pub fn any_world_file(edit rng: random.Rng, extras: Extras) -> Text {
  var text = any_map(edit rng, rng.between(2, 5))
  text.add(any_script(edit rng, extras))
  if extras.has_faults {
    text.add(any_faults(edit rng, world_file.parse(text).servers()))
  }

  // The wait may be shorter or longer than the 5 ticks after which a peer's news is dropped.
  if extras.has_takeovers { text.add("takeover after {rng.between(1, 8)}\n") }

  if extras.has_late_items { text.add(any_late_items(edit rng, world_file.parse(text))) }

  text
}

pub fn any_simulation(seed: Int, conditions: Conditions, extras: Extras) -> Simulation {
  var rng = random.new(seed)
  Simulation.new(world_file.parse(any_world_file(edit rng, extras)), conditions, seed)
}
