// The scripts in README.md do what it says.
import server/scenarios
import /src/main { run_script, totals }

const readme: [u8] = embed "../../README.md"
const repair: [u8] = embed "../../examples/repair.txt"

// Whether README.md has just these lines as a block, indented this far.
fn shows(text: Str, indent: Size) -> Bool {
  block = text.lines().map(line => "{" ".repeat(indent)}{line}\n").join("")
  readme.contains("\n\n{block}\n")
}

test "the first example prints exactly what's shown" with scenarios {
  script = repair.utf8_lossy()
  expect shows(script, indent: 4) and shows(run_script(script).stdout, indent: 4)
}

test "one missed roll call at the start leaves lasting gaps" with scenarios {
  sound = "antennas 64\nworkers 13 feeds 22\nintervals 4\n"
  script = "{sound}lose roll-call to worker 3 in 1\n"
  expect shows(script, indent: 6)
  expect totals(script)[1..] == [2, 3, 4].map(now => "interval {now}: 2000 sums, 16 gaps")
  expect totals(sound) == [1, 2, 3, 4].map(now => "interval {now}: 2016 sums, 0 gaps")
}
