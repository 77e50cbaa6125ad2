// The command: reads a world file, runs it, and prints the event log and the map.
import cli
import io
import system
import ./grid { Count, Positive }
import ./network { Conditions, Percent }
import ./picture
import ./simulation { Simulation }
import ./world { World }
import ./world_file

// Simulates game servers that share one map, and prints every crossing and the final map.
data Options {
  world: cli.File,
  ticks: Count = 100,        // how long to run
  map_every: Positive?,      // also draw the map at the start, and every N ticks
  delay: Positive = 1,       // each packet takes from 1 to N ticks
  loss: Percent = 0,         // the percentage of packets that are lost
  duplication: Percent = 0,  // the percentage of packets that arrive twice
  crashes: Percent = 0,      // the chance that a server crashes in each tick, as a percentage
  seed: Int = 1,             // the same seed gives the same run
}

Options is cli.Cli { world as "WORLD" }

fn simulate_world(take world: World, options: Options, print: fn([u8]) fails io.Error) {
  conditions = Conditions {
    max_delay: options.delay,
    loss: options.loss,
    duplication: options.duplication,
    crashes: options.crashes,
  }

  var simulation = Simulation.new(world, conditions, options.seed)
  while simulation.now < options.ticks {
    if options.map_every is some(period) and simulation.now % period == 0 {
      print("\n{picture.draw(simulation)}\n")
    }

    for entry in simulation.tick() { print("{entry.text()}\n") }
  }

  print("\n{picture.draw(simulation)}")
}

fn report(exit_code: u8, message: Str) -> u8 {
  io.report(exit_code, "borders: {system.unquoted_line(message)}")
}

fn main() -> u8 {
  options = cli.read<Options>("borders") catch e { return cli.report(e) }
  text = io.read_text(options.world.path()) catch e { return report(2, "{e}") }
  world = world_file.parse(text) catch mistake {
    line = if mistake.line is some(number) { ":{number}" } else { "" }
    return report(1, "{options.world.text()}{line}: {mistake.message}")
  }

  io.with_stdout(print => simulate_world(world, options, print)) catch e {
    return report(3, "the output is incomplete: {e}")
  }

  0
}
