// Checks that README.md's examples run as it shows.
import server/scenarios { run_command }
import ../main { photos, with_tool }

const slots: [u8] = embed "../../examples/slots.jobs"
const readme: [u8] = embed "../../README.md"

// Says whether README.md has this command, with just this output, as a block of its own.
fn readme_shows(command: Str, output: Str) -> Bool {
  lines = output.lines().map(line => if line.is_empty() { "\n" } else { "    {line}\n" })
  (_, some(rest)) = readme.cut_bytes("    $ {command}\n{lines.join("")}\n") else return false
  not rest.starts_with(" ")
}

// This pins the defaults too, since each of them affects the times or the traffic.
test "the example prints what README.md shows" with scenarios {
  expect readme_shows("cat examples/photos.jobs", photos.utf8_lossy())
  with_tool(() => {
    expect readme_shows("tmp/main examples/photos.jobs", run_command("photos").stdout)
  })
}

test "the example of a trace prints what README.md shows" with scenarios {
  input = "workers 2\njob a at 0ms 20ms\n"
  options = "--trace --loss 20 --seed 3 --summary"
  escaped = input.replace("\n", `\n`)
  with_tool(() => {
    output = run_command(options, input).stdout
    expect readme_shows("printf '{escaped}' | tmp/main {options}", output)
  })
}

test "the example of slots prints what README.md shows" with scenarios {
  with_tool(() => {
    output = run_command("--summary", input: slots).stdout
    expect readme_shows("tmp/main examples/slots.jobs --summary", output)
  })
}
