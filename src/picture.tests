import server/scenarios
import ./helpers { run }
import ./main { check_run }
import ./network { Conditions }
import ./world_file

fn picture_after(ticks: Int, text: Str) -> Text {
  var simulation = Simulation.new(world_file.parse(text), Conditions {}, 1)
  _ = run(edit simulation, ticks)
  draw(simulation)
}

test "borders run between owners, and a character in transit is still on the map" {
  text = """
    terrain ....#.~
    terrain ======~
    terrain .......
    cell 3 by 2
    margin 0
    owners AAB
    owners ABB
    character Ann at 2,2 carrying key coin
    character bob at 1,0 health 3
    character cy at 1,0
    item gem at 0,2
    route Ann 3,2
    """

  expect picture_after(1, text) == """
    Tick 1
    +A--+A--+B+
    |.2. .#.|~|
    |=== ===|~|
    +A  +B--+B+
    |*..|a.. .|
    +---+---+-+
    Server A: 3 cells
      bob [] at 1,0, health 3
      cy [] at 1,0, health 20
      shadow of Ann from B at 3,2, health 20
    In transit from A to B: 0 cells
      Ann [key coin] at 3,2, health 20
    Server B: 3 cells

    """
}

test "ten characters on one tile are drawn as a crowd" {
  crowd = List.filled_by(10, n => "character c{n} at 0,0\n").join("")
  expect picture_after(0, "terrain .\nowners A\n{crowd}").contains("|@|")
}

expect picture_after(1, "terrain .\nowners A\ncrash A at 1 for 1")
  .contains("Server A (down): 1 cell")

test "the maps follow a crossing at a corner of three servers" with scenarios {
  world = """
    terrain ....#.~
    terrain ======~
    terrain .......
    cell 3 by 2
    margin 0
    owners AAB
    owners ACC
    character Ann at 1,2 carrying key coin
    character bob at 1,0 health 3
    character cy at 1,0
    item gem at 0,1
    route Ann wait 1 3,2 wait 5
    """

  stdout = """

    Tick 0
    +A--+A--+B+
    |.2. .#.|~|
    |*== ===|~|
    +A  +C--+C+
    |.a.|... .|
    +---+---+-+
    Server A: 3 cells
      Ann [key coin] at 1,2, health 20
      bob [] at 1,0, health 3
      cy [] at 1,0, health 20
    Server B: 1 cell
    Server C: 2 cells

       3 A  Ann steps over a border to 3,2
       3 A  hands Ann [key coin] to C: past the margin

    Tick 3
    +A--+A--+B+
    |.2. .#.|~|
    |*== ===|~|
    +A  +C--+C+
    |...|a.. .|
    +---+---+-+
    Server A: 3 cells
      bob [] at 1,0, health 3
      cy [] at 1,0, health 20
      shadow of Ann from C at 3,2, health 20
    In transit from A to C: 0 cells
      Ann [key coin] at 3,2, health 20
    Server B: 1 cell
    Server C: 2 cells
      shadow of Ann from A at 2,2, health 20
      shadow of bob from A at 1,0, health 3
      shadow of cy from A at 1,0, health 20

       4 C  takes Ann [key coin] from A

    Tick 4
    +A--+A--+B+
    |.2. .#.|~|
    |*== ===|~|
    +A  +C--+C+
    |...|a.. .|
    +---+---+-+
    Server A: 3 cells
      bob [] at 1,0, health 3
      cy [] at 1,0, health 20
      shadow of Ann from C at 3,2, health 20
    Server B: 1 cell
    Server C: 2 cells
      Ann [key coin] at 3,2, health 20
      shadow of bob from A at 1,0, health 3
      shadow of cy from A at 1,0, health 20

    """

  check_run(world, 4, stdout, "--map-every 3")
}
