// The example in README.md has to run as it's shown.
import server/scenarios { run_command, write_file }
import ../main { with_tool }

const readme: [u8] = embed "../../README.md"
const examples = embed "../../examples/"

test "each command in README.md's example prints what's shown below it" with scenarios {
  with_tool(() => {
    for (name, contents) in examples { write_file("examples/{name}", contents) }
    var shown = "", printed = ""
    for line in readme.utf8_lossy().lines() {
      code = line.strip_prefix("    ") else continue
      shown += "{code}\n"
      arguments = code.strip_prefix("$ quietports ") else continue
      ran = run_command(arguments)
      expect ran.stderr == "" and ran.exit_code == 0
      printed += "{code}\n{ran.stdout}"
    }

    expect printed == shown and shown.contains("is released")
  })
}
