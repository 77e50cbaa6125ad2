// Runs worlds beside copies whose lines are in another order.
import random
import server/scenarios { run_command }
import ./helpers { check_same_output, rough }
import ./main { with_worlds }
import ./network { Conditions }
import ./picture
import ./random_worlds { all_extras, any_map, any_melee, any_world_file }
import ./simulation { Simulation }
import ./world_file

// The terrain rows keep their order, and so do the owners rows, wherever they end up.
fn shuffled(text: Str, edit rng: random.Rng) -> Text {
  var mixed = text.lines()
  rng.shuffle(edit mixed)
  for keyword in ["terrain ", "owners "] {
    var rows = text.lines().filter(line => line.starts_with(keyword)).reversed()
    for edit line in mixed {
      if line.starts_with(keyword) { line = rows.pop() else panic("there are as many as before") }
    }
  }

  mixed.join("\n")
}

fn check_any_order(text: Str, conditions: Conditions, seed: Int, ticks: Int) {
  var rng = random.new(seed)
  var one = Simulation.new(world_file.parse(text), conditions, seed)
  var other = Simulation.new(world_file.parse(shuffled(text, edit rng)), conditions, seed)
  expect picture.draw(one) == picture.draw(other)
  check_same_output(edit one, edit other, ticks)
}

test "the order of a world's lines changes no log and no map" {
  set_time_limit(120s)
  seed = each(0..30)
  var rng = random.new(seed)
  check_any_order(any_world_file(edit rng, all_extras), each(Conditions {}, rough), seed, 60)
}

fn check_melee(seed: Int) {
  var rng = random.new(seed)
  check_any_order(any_map(edit rng, 4) + any_melee(edit rng), Conditions {}, seed, 25)
}

test "the order of a melee's lines changes no log and no map" {
  set_time_limit(120s)
  check_melee(each(0..150))
}

test "the order of a melee's lines changes no log and no map, for any seed" (seed: Int) {
  set_time_limit(120s)
  check_melee(seed)
}

// Bob and Cy are in one fight through Ann. `ground` is the rest of the world.
fn check_either_order_of_characters(ground: Str, bob: Str, cy: Str) {
  fights = "fight bob ann at 1 for 9 running\nfight cy ann at 1 for 9 running"
  one = "{ground}\n{fights}\ncharacter bob at {bob}\ncharacter cy at {cy}"
  other = "{ground}\n{fights}\ncharacter cy at {cy}\ncharacter bob at {bob}"
  with_worlds([("one", one), ("other", other)], () => {
    result = run_command("one --ticks 5")
    expect result.stdout.contains(" hands ") and result == run_command("other --ticks 5")
  })
}

test "the order of character lines doesn't decide whose take a fight leaves for" with scenarios {
  ground = """
    terrain .........
    cell 3 by 1
    owners BAC
    item gem at 2,0
    item gem at 6,0
    character ann at 4,0
    route bob 2,0 take gem
    route cy 6,0 take gem
    """

  check_either_order_of_characters(ground, "3,0", "5,0")
}

test "the order of character lines doesn't decide which cell a fight leaves with" with scenarios {
  ground = """
    terrain .......
    owners BAAAAAB
    crowd 3
    character ann at 3,0
    character dee at 3,0
    character eve at 3,0
    character fay at 3,0
    """

  check_either_order_of_characters(ground, "1,0", "5,0")
}
