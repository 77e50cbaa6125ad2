// Runs random worlds beside copies whose lines are shuffled.
import random
import ./helpers { check_same_output, rough }
import ./network { Conditions }
import ./picture
import ./random_worlds { Extras, any_map, any_melee, any_world_file }
import ./simulation { Simulation }
import ./world_file

// The terrain rows keep their order, and so do the owners rows, wherever they end up.
fn shuffled(text: Str, edit rng: random.Rng) -> Text {
  var mixed = text.lines()
  rng.shuffle(edit mixed)
  for keyword in ["terrain ", "owners "] {
    var rows = text.lines().filter(line => line.starts_with(keyword)).reversed()
    for edit line in mixed {
      if line.starts_with(keyword) { line = rows.pop() else panic("there are as many as before") }
    }
  }

  mixed.join("\n")
}

fn check_any_order(text: Str, conditions: Conditions, seed: Int, ticks: Int) {
  var rng = random.new(seed)
  var one = Simulation.new(world_file.parse(text), conditions, seed)
  var other = Simulation.new(world_file.parse(shuffled(text, edit rng)), conditions, seed)
  expect picture.draw(one) == picture.draw(other)
  check_same_output(edit one, edit other, ticks)
}

const extras = Extras {
  has_faults: true,
  has_patrols: true,
  has_takeovers: true,
  has_late_items: true,
}

test "the order of a world's lines changes no log and no map" {
  set_time_limit(120s)
  seed = each(0..30)
  var rng = random.new(seed)
  check_any_order(any_world_file(edit rng, extras), each(Conditions {}, rough), seed, 60)
}

fn check_melee(seed: Int) {
  var rng = random.new(seed)
  check_any_order(any_map(edit rng, 4) + any_melee(edit rng), Conditions {}, seed, 25)
}

test "nor does it in a melee" {
  set_time_limit(120s)
  check_melee(each(0..150))
}

test "nor does it in a melee from any seed" (seed: Int) {
  set_time_limit(120s)
  check_melee(seed)
}
