// These tests run the real main on a simulated machine.
import server/scenarios { CommandResult, check_all_or_nothing, read_file, run_command }

const tangled = `<svg><g transform="scale(2)"><path d="M0 0h1"/></g><g opacity=".5"/></svg>`
const untangled = "<svg>\n  <path d=\"M0 0 L2 0\"/>\n  <g opacity=\".5\"/>\n</svg>\n"
const reasons = "line 1: kept <g>: it has opacity\ngroups: 2 -> 1, uses: 0 -> 0\n"

fn with_tool(scene: fn()) {
  scenarios.run(main, autostart: false, files: [("in.svg", tangled), ("old.svg", "old")], scene)
}

fn refusal(exit_code: u8, message: Str) -> CommandResult {
  CommandResult { exit_code, stderr: "untangle: {message}\n" }
}

test "the command reads a file or standard input, and writes a file or standard output"
    with scenarios {
  with_tool(() => {
    expect run_command("in.svg") == CommandResult { stdout: untangled, stderr: reasons }
    expect run_command("", input: tangled) == CommandResult { stdout: untangled, stderr: reasons }
    expect run_command("in.svg -o out.svg") == CommandResult { stderr: reasons }
    expect read_file("out.svg") == untangled
  })
}

test "a run that fails says why, and changes no file" with scenarios {
  with_tool(() => {
    expect run_command("-o old.svg", input: "<svg>\n<g>")
      == refusal(1, "line 2, column 4: <g> on line 2 is never closed")
    expect run_command("", input: "<html/>") == refusal(1, "the root element isn't SVG's <svg>")
    expect run_command("x") == refusal(2, "\"x\": no such file or folder")
    expect run_command("in.svg -o ./in.svg")
      == refusal(2, "--out would replace the original drawing")
    expect run_command("in.svg -o missing/out.svg").exit_code == 3
    expect read_file("in.svg") == tangled and read_file("old.svg") == "old"
  })
}

test "whatever fails, the output is the old file or the new one" with scenarios {
  with_tool(() => check_all_or_nothing("in.svg -o old.svg"))
}

test "a repeated id that a stylesheet may style is refused" with scenarios {
  reference = each("<use href='#dot' y='4'/>\n", "")
  input = "<svg>\n<style>#dot\{fill:red\}</style>\n<circle id='dot' r='1'/>\n"
    + "<circle id='dot' cx='5' r='2'/>\n{reference}</svg>\n"
  refused =
    refusal(1, `the id "dot" is on lines 3 and 4, and a stylesheet may depend on it, so rename one`)

  with_tool(() => {
    expect run_command("", input: input) == refused
    expect run_command("-o old.svg", input: input) == refused and read_file("old.svg") == "old"
  })
}

test "only --deep untangles inside a group with an effect, and the help says so" with scenarios {
  input = `<svg><g opacity=".5"><g fill="red"><path/></g></g></svg>`
  with_tool(() => {
    expect run_command("--deep", input: input) == CommandResult {
      stdout: "<svg>\n  <g opacity=\".5\">\n    <path fill=\"red\"/>\n  </g>\n</svg>\n",
      stderr: reasons,
    }

    expect run_command("", input: input).stderr.ends_with("groups: 2 -> 2, uses: 0 -> 0\n")
    expect run_command("--help").stdout.contains("untangle --deep logo.svg")
  })
}

test "only --names gives shapes ids, and the help says so" with scenarios {
  input = `<svg><g id="a"><path/></g><g opacity=".5"><g id="b"><path/></g></g></svg>`
  with_tool(() => {
    expect run_command("--names --deep", input: input) == CommandResult {
      stdout: "<svg>\n  <path id=\"a-1\"/>\n  <g opacity=\".5\">\n    <path id=\"b-1\"/>\n  </g>\n</svg>\n",
      stderr: "line 1: kept <g>: it has opacity\ngroups: 3 -> 1, uses: 0 -> 0\n",
    }

    expect run_command("--names", input: input).stdout.contains(`<path id="a-1"/>`)
    expect not run_command("--deep", input: input).stdout.contains("id=")
    expect run_command("--help").stdout.contains("untangle --names logo.svg")
  })
}

// Each text is a whole file or stream, but for its last line break.
fn check_run(args: Str, input: Str, output: Str, report: Str) {
  with_tool(() => {
    expect run_command(args, input: "{input}\n")
      == CommandResult { stdout: "{output}\n", stderr: "{report}\n" }
  })
}

test "a skew makes a path, a stretch makes an ellipse, and a resize scales the dashes"
    with scenarios {
  input = """
    <svg xmlns="http://www.w3.org/2000/svg" viewBox="0 0 40 40">
      <g transform="skewX(45)" fill="red"><rect width="4" height="2"/></g>
      <g transform="scale(2 3)"><circle cx="5" cy="5" r="1"/></g>
      <g transform="scale(2)" stroke="blue" stroke-dasharray="1 2"><line x1="1" y1="10" x2="5" y2="10"/></g>
    </svg>
    """
  output = """
    <svg xmlns="http://www.w3.org/2000/svg" viewBox="0 0 40 40">
      <path d="M0 0 L4 0 L6 2 L2 2 Z" fill="red"/>
      <ellipse cx="10" cy="15" rx="2" ry="3"/>
      <line x1="2" y1="20" x2="10" y2="20" stroke="blue" stroke-dasharray="2 4" stroke-width="2"/>
    </svg>
    """
  check_run("", input, output, "groups: 3 -> 0, uses: 0 -> 0")
}

test "text and a gradient's shape keep the transform and the font, and a plain shape doesn't"
    with scenarios {
  input = """
    <svg xmlns="http://www.w3.org/2000/svg" viewBox="0 0 40 40">
      <linearGradient id="sky">
        <stop stop-color="blue"/>
      </linearGradient>
      <g transform="translate(5 10)" font-size="9">
        <rect width="20" height="8" fill="url(#sky)"/>
        <text y="20">Acme</text>
        <circle r="2"/>
      </g>
    </svg>
    """
  output = """
    <svg xmlns="http://www.w3.org/2000/svg" viewBox="0 0 40 40">
      <linearGradient id="sky">
        <stop stop-color="blue"/>
      </linearGradient>
      <rect width="20" height="8" fill="url(#sky)" font-size="9" transform="translate(5 10)"/>
      <text y="20" font-size="9" transform="translate(5 10)">Acme</text>
      <circle cx="5" cy="10" r="2"/>
    </svg>
    """
  check_run("", input, output, "groups: 1 -> 0, uses: 0 -> 0")
}

test "a script is the reason for keeping a far drawing, and nothing in it is named" with scenarios {
  input = """
    <svg xmlns="http://www.w3.org/2000/svg" viewBox="5000 0 4 4">
      <script>go()</script>
      <g id="Plot" transform="translate(5000 0)">
        <rect width="2" height="2"/>
      </g>
    </svg>
    """
  report = """
    line 3: kept <g id="Plot">: the drawing has a script, which may depend on its structure
    groups: 1 -> 1, uses: 0 -> 0
    """
  check_run("--deep --names", input, output: input, report: report)
}

test "a word after a # keeps a group, unless it could be a color" with scenarios {
  input = """
    <svg xmlns="http://www.w3.org/2000/svg" viewBox="0 0 40 40">
      <g id="face"><circle r="9" fill="#face"/></g>
      <g id="eye"><circle r="1"/></g>
      <rect width="2" height="2" data-next="#eye"/>
    </svg>
    """
  output = """
    <svg xmlns="http://www.w3.org/2000/svg" viewBox="0 0 40 40">
      <circle r="9" fill="#face"/>
      <g id="eye">
        <circle r="1"/>
      </g>
      <rect width="2" height="2" data-next="#eye"/>
    </svg>
    """
  report = """
    line 3: kept <g id="eye">: its id is still referenced
    groups: 2 -> 1, uses: 0 -> 0
    """
  check_run("", input, output, report)
}

test "a use of a clipping symbol or a missing id stays, and takes its group's style"
    with scenarios {
  input = """
    <svg xmlns="http://www.w3.org/2000/svg" viewBox="0 0 40 40">
      <symbol id="star" viewBox="0 0 10 10">
        <circle cx="5" cy="5" r="5"/>
      </symbol>
      <g fill="gold">
        <use href="#star" width="20" height="20"/>
        <use href="#moon"/>
      </g>
    </svg>
    """
  output = """
    <svg xmlns="http://www.w3.org/2000/svg" viewBox="0 0 40 40">
      <symbol id="star" viewBox="0 0 10 10">
        <circle cx="5" cy="5" r="5"/>
      </symbol>
      <use href="#star" width="20" height="20" fill="gold"/>
      <use href="#moon" fill="gold"/>
    </svg>
    """
  report = """
    line 6: kept <use>: its target is a symbol that may clip or resize its contents
    line 7: kept <use>: its target isn't in this file
    warning: #moon is referenced, but the original has no such id
    groups: 1 -> 0, uses: 2 -> 2
    """
  check_run("", input, output, report)
}

test "a spent glyph goes with its holders, and a spent definition with a stylesheet stays"
    with scenarios {
  input = """
    <svg xmlns="http://www.w3.org/2000/svg" viewBox="0 0 40 40">
      <defs><g><symbol id="glyph" overflow="visible"><path d="M0 0h2v2z"/></symbol></g></defs>
      <defs><g id="badge"><style>.ink\{fill:navy\}</style><circle class="ink" r="3"/></g></defs>
      <use href="#glyph" x="1" y="1"/>
      <use href="#badge" x="10" y="10"/>
    </svg>
    """
  output = """
    <svg xmlns="http://www.w3.org/2000/svg" viewBox="0 0 40 40">
      <defs>
        <g id="badge">
          <style>.ink\{fill:navy\}</style>
          <circle class="ink" r="3"/>
        </g>
      </defs>
      <path d="M1 1 L3 1 L3 3 Z"/>
      <circle class="ink" cx="10" cy="10" r="3"/>
    </svg>
    """
  report = """
    line 3: kept <g id="badge">: it's inside <defs> on line 3, which stays intact
    groups: 2 -> 1, uses: 2 -> 0
    """
  check_run("", input, output, report)
}

test "a drawing isn't saved over itself" with scenarios {
  logo = "<svg xmlns=\"http://www.w3.org/2000/svg\" viewBox=\"0 0 40 40\">\n"
    + "  <g><circle r=\"1\"/></g>\n</svg>\n"
  with_tool(() => {
    scenarios.write_file("logo.svg", logo)
    expect run_command("logo.svg -o logo.svg")
      == refusal(2, "--out would replace the original drawing")
    expect read_file("logo.svg") == logo
  })
}

test "a drawing that's cut short is refused, and the open group is named" with scenarios {
  input = "<svg xmlns=\"http://www.w3.org/2000/svg\" viewBox=\"0 0 40 40\">\n"
    + "  <g>\n    <circle r=\"1\"/>\n"
  with_tool(() => {
    expect run_command("", input: input)
      == refusal(1, "line 4, column 1: <g> on line 2 is never closed")
  })
}
