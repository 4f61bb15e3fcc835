// pairs [--brief] [--trace] [SCRIPT]
//
// Runs a script, from a file or standard input, and prints each interval's sums and gaps.
import cli
import io
import system
import ./output
import ./parser
import ./script { Script }
import ./simulation { Simulation }

// Simulates workers that divide a telescope's antenna pairs, through crashes and lost messages.
data Options {
  script: cli.FileOrDash?,
  brief: Bool,  // print the totals and the workers, but not each pair
  trace: Bool,  // print every message too
}

Options is cli.Cli { script as "SCRIPT" }

fn play(script: Script, options: Options) {
  var simulation = Simulation(script)
  for interval in 1..=script.intervals {
    simulation.run(interval, sent => {
      if options.trace { Console.print(output.describe_message(interval, sent)) }
    })

    Console.print(output.describe_interval(script, interval, simulation.collector, options.brief))
  }
}

fn read_input(options: Options) -> List<u8> {
  io.reader_or_stdin(options.script?.path()).read_all()
}

fn main() -> u8 {
  options = cli.read<Options>("pairs") catch e { return cli.report(e) }
  input = read_input(options) catch e { return io.report(2, "pairs: {e}") }
  script = parser.parse(input.utf8_lossy()) catch e {
    place = if e.line is some(line) { "line {line}: " } else { "" }
    return io.report(1, "pairs: {system.unquoted_line(place + e.message)}")
  }

  play(script, options)
  0
}
