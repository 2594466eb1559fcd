import system { FakeEnv, FakeLog, FakeStdin, FakeStdout }
import server/scenarios { CommandResult, run_command, start_command }

const links = "1 2\n2 3\n3 1\n3 4\n"

const refusal = "error: survey takes no arguments. To give it a file, run: survey < links.txt\n"

fn with_survey(scene: fn()) {
  scenarios.run(main, autostart: false, files: [("links.txt", links)], scene)
}

test "the links on standard input are surveyed" with scenarios {
  report = """
    4 nodes, 4 links
    1 triangles
    strength 0: 1 communities, 4 nodes, 4 links
    strength 1: 1 communities, 3 nodes, 3 links
    suggest 1 4: 0.910239
    suggest 2 4: 0.910239

    """
  with_survey(() => {
    expect run_command("", input: links) == CommandResult { stdout: report }
  })
}

test "empty input is an empty network" with scenarios {
  with_survey(() => {
    expect run_command("") == CommandResult { stdout: "0 nodes, 0 links\n0 triangles\n" }
  })
}

test "a file's name is refused, whether or not the file exists" with scenarios {
  name = each("links.txt", "missing.txt")
  with_survey(() => {
    expect run_command(name) == CommandResult { exit_code: 1, stderr: refusal }
  })
}

test "a file's name is refused without waiting for standard input" with scenarios {
  with_survey(() => {
    survey = start_command("links.txt")
    expect survey.wait_for_exit(1s) == 1
    expect survey.stdout() == "" and survey.stderr() == refusal
  })
}

test "arguments are refused even with links on standard input" with scenarios {
  arguments = each("--help", "-", "a b", `""`)
  with_survey(() => {
    expect run_command(arguments, input: links) == CommandResult { exit_code: 1, stderr: refusal }
  })
}

// This calls main itself, since `run_command` takes a first word such as a=b for a variable.
test "any arguments are refused before input is read" (first: Text, others: List<Text>)
    with Env = FakeEnv.new(),
      Stdin = FakeStdin.new(links),
      Console, Stdout = FakeStdout.new(),
      Log = FakeLog.new() {
  Env.arguments = [first].list() + others
  expect main() == 1
  expect Stdout.out.is_empty() and Log.lines == [refusal.trim_end()]
  expect Stdin.input == links.bytes
}

const triangle_report =
  "3 nodes, 3 links\n1 triangles\nstrength 1: 1 communities, 3 nodes, 3 links\n"

fn bad_line(number: Int) -> CommandResult {
  CommandResult { exit_code: 1, stderr: "error: line {number} isn't two IDs\n" }
}

test "comments and blank lines are skipped, and IDs may have signs and spaces" with scenarios {
  report = "4 nodes, 2 links\n0 triangles\nstrength 0: 2 communities, 4 nodes, 2 links\n"
  with_survey(() => {
    expect run_command("", input: "# links\n\n1\t2\n -3   +004 \n")
      == CommandResult { stdout: report }
  })
}

test "any other line has to be just two IDs" with scenarios {
  input = each("1 2 3\n", "1,2\n", "1 2 # c\n", "9223372036854775808 1\n", " # c\n")
  with_survey(() => { expect run_command("", input: input) == bad_line(1) })
}

test "a line may end in CR alone" with scenarios {
  input = each("# links\r1 2\r2 3\r3 1\r", "1 2\r2 3\r3 1", "1 2\n# more\r2 3\r\n3 1\r")
  with_survey(() => {
    expect run_command("", input: input) == CommandResult { stdout: triangle_report }
  })
}

test "an error counts CR as one ending, and CR LF too" with scenarios {
  (input, line) =
    each(("# links\r1 2\r\rx\r", 4), ("# links\r\n1 2\r\n\r\nx\r\n", 4), ("1\r2\n", 1))
  with_survey(() => { expect run_command("", input: input) == bad_line(line) })
}

type Id = Int where 0 <= it < 5
type Line = link(Id, Id) | comment | blank | spaces | lone_id

table Ending | text: Str {
  lf         | "\n"
  cr_lf      | "\r\n"
  cr         | "\r"
}

fn written(lines: [(Line, Ending)]) -> Text {
  var input = ""
  for (line, ending) in lines {
    input.add(match line {
      :link(a, b) => "{a} {b}"
      :comment => "# 7 8"
      :spaces => " \t"
      :lone_id => "9"

      // An LF straight after a CR would be a part of that ending, and not a line of its own.
      :blank => if input.ends_with("\r") and ending == :lf { " " } else { "" }
    })

    input.add(ending.text)
  }

  input
}

test "every line is read and counted, whatever its ending" (lines: List<(Line, Ending)>)
    with scenarios {
  good = lines.filter(it => it.0 != :lone_id)
  graph = Graph(good.filter_map(it => if it.0 is :link(a, b) { (a, b) } else { none }))
  with_survey(() => {
    found = run_command("", input: written(good))
    expect found.stdout.starts_with("{graph.node_count()} nodes, {graph.link_count()} links\n")
    expect found == run_command("", input: written(good.map(it => (it.0, Ending.lf))))
    if lines.find_where(it => it.0 == :lone_id) is some(at) {
      expect run_command("", input: written(lines)) == bad_line(at + 1)
    }
  })
}

test "CR LF is one ending even if its two bytes arrive apart"
    with Env = FakeEnv.new(),
      Stdin = FakeStdin.new("1 2\r"),
      Console, Stdout = FakeStdout.new(),
      Log = FakeLog.new() {
  Stdin.after(1s, "\n2 3\r")
  Stdin.after(2s, "x")
  expect main() == 1 and Log.lines == ["error: line 3 isn't two IDs"]
}
