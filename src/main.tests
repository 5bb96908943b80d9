// These tests run the real main on a simulated machine.
import server/scenarios { CommandResult, check_all_or_nothing, read_file, run_command }

const tangled = `<svg><g transform="scale(2)"><path d="M0 0h1"/></g><g opacity=".5"/></svg>`
const untangled = "<svg>\n  <path d=\"M0 0 L2 0\"/>\n  <g opacity=\".5\"/>\n</svg>\n"
const reasons = "line 1: kept <g>: it has opacity\ngroups: 2 -> 1, uses: 0 -> 0\n"

fn with_tool(scene: fn()) {
  scenarios.run(main, autostart: false, files: [("in.svg", tangled), ("old.svg", "old")], scene)
}

fn refusal(exit_code: u8, message: Str) -> CommandResult {
  CommandResult { exit_code, stderr: "untangle: {message}\n" }
}

test "it reads a file or standard input, and writes a file or standard output" with scenarios {
  with_tool(() => {
    expect run_command("in.svg") == CommandResult { stdout: untangled, stderr: reasons }
    expect run_command("", input: tangled) == CommandResult { stdout: untangled, stderr: reasons }
    expect run_command("in.svg -o out.svg") == CommandResult { stderr: reasons }
    expect read_file("out.svg") == untangled
  })
}

test "a run that fails says why, and changes no file" with scenarios {
  with_tool(() => {
    expect run_command("-o old.svg", input: "<svg>\n<g>")
      == refusal(1, "line 2, column 4: <g> on line 2 is never closed")
    expect run_command("", input: "<html/>") == refusal(1, "the root element isn't SVG's <svg>")
    expect run_command("x") == refusal(2, "\"x\": no such file or folder")
    expect run_command("in.svg -o ./in.svg")
      == refusal(2, "--out would replace the original drawing")
    expect run_command("in.svg -o missing/out.svg").exit_code == 3
    expect read_file("in.svg") == tangled and read_file("old.svg") == "old"
  })
}

test "whatever fails, the output is the old file or the new one" with scenarios {
  with_tool(() => check_all_or_nothing("in.svg -o old.svg"))
}

test "a repeated id that a stylesheet may style is refused" with scenarios {
  reference = each("<use href='#dot' y='4'/>\n", "")
  input = "<svg>\n<style>#dot\{fill:red\}</style>\n<circle id='dot' r='1'/>\n"
    + "<circle id='dot' cx='5' r='2'/>\n{reference}</svg>\n"
  refused =
    refusal(1, `the id "dot" is on lines 3 and 4, and a stylesheet may depend on it, so rename one`)

  with_tool(() => {
    expect run_command("", input: input) == refused
    expect run_command("-o old.svg", input: input) == refused and read_file("old.svg") == "old"
  })
}

test "only --deep untangles inside a group with an effect, and the help says so" with scenarios {
  input = `<svg><g opacity=".5"><g fill="red"><path/></g></g></svg>`
  with_tool(() => {
    expect run_command("--deep", input: input) == CommandResult {
      stdout: "<svg>\n  <g opacity=\".5\">\n    <path fill=\"red\"/>\n  </g>\n</svg>\n",
      stderr: reasons,
    }

    expect run_command("", input: input).stderr.ends_with("groups: 2 -> 2, uses: 0 -> 0\n")
    expect run_command("--help").stdout.contains("untangle --deep logo.svg")
  })
}

test "only --names gives shapes ids, and the help says so" with scenarios {
  input = `<svg><g id="a"><path/></g><g opacity=".5"><g id="b"><path/></g></g></svg>`
  with_tool(() => {
    expect run_command("--names --deep", input: input) == CommandResult {
      stdout: "<svg>\n  <path id=\"a-1\"/>\n  <g opacity=\".5\">\n    <path id=\"b-1\"/>\n  </g>\n</svg>\n",
      stderr: "line 1: kept <g>: it has opacity\ngroups: 3 -> 1, uses: 0 -> 0\n",
    }

    expect run_command("--names", input: input).stdout.contains(`<path id="a-1"/>`)
    expect not run_command("--deep", input: input).stdout.contains("id=")
    expect run_command("--help").stdout.contains("untangle --names logo.svg")
  })
}
