// Checks that README.md's examples run as it shows.
import server/scenarios { run_command }
import ../main { with_tool }

const slots: [u8] = embed "../../examples/slots.jobs"
const readme: [u8] = embed "../../README.md"

// This pins the defaults too, since each of them affects the times or the traffic.
test "the example prints what README.md shows" with scenarios {
  with_tool(() => {
    lines = run_command("photos").stdout
      .lines()
      .map(line => if line.is_empty() { "" } else { "    {line}" })
    expect readme.contains("$ tmp/main examples/photos.jobs\n{lines.join("\n")}\n\nA job's time")
  })
}

test "the example of slots prints what README.md shows" with scenarios {
  with_tool(() => {
    lines = run_command("--summary", input: slots).stdout.lines().map(line => "    {line}\n")
    expect readme.contains("$ tmp/main examples/slots.jobs --summary\n{lines.join("")}\n")
  })
}
