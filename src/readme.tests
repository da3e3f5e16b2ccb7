// README.md's examples on recordings have to run as they're shown.
import server/scenarios { run_command }
import ./main

const readme: [u8] = embed "../README.md"
const examples = embed "../examples/"

test "each example prints what README.md shows" with scenarios {
  parts = readme.utf8_lossy().split_text("    $ out/too-many ").map(part => copy part)
  expect parts.size > 1
  scenarios.run(main.main, autostart: false, () => {
    for (name, contents) in examples { scenarios.write_file("examples/{name}", contents) }
    for part in parts[1..] {
      lines = part.lines()
      shown = lines[1..].split_where(line => line != "" and not line.starts_with("    "))[0]
      output = shown.map(line => line.trim_prefix("    ")).join("\n")
      expect run_command(lines[0]).stdout == output
    }
  })
}
