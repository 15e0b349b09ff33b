// Runs the real main on a simulated machine, where the files c, p, s and r hold the catalog, the
// postings, the students and the rulings. The tests here are about options and input. Those in
// command/ share these helpers, and are about what's printed.
import json
import server/scenarios { CommandResult, run_command, start_command, write_file }
import ./majors { MajorsSource }
import ./postings { PostingSource }
import ./rulings { Ruling }
import ./samples {
  example_catalog, example_postings, example_students, sample_degree, sample_degrees,
}

pub fn with_example(scene: fn()) {
  scenarios.run(main, autostart: false, () => {
    write_file("c", example_catalog)
    write_file("p", example_postings)
    write_file("s", example_students)
    scene()
  })
}

// Whom a test may add to the example's five students: each one's id, name and degrees.
const more_students = [
  ("S6", "赵磊", "1998/070702"),
  ("S7", "孙悦", "1998/070702 2012/081201"),
  ("S8", "周杰", "foreign/CS"),
  ("S9", "郑华", "foreign/CS"),
  ("S10", "吴婷", "foreign/CS 2012/080901 master:foreign/CS"),
  ("S11", "冯雪", "foreign/CS master:foreign/CS"),
  ("S12", "韩梅", "master:2022/0812"),
  ("S13", "杨帆", "associate:2021/510201"),
]

pub fn add_students(ids: Str) {
  var students = json.decode<List<Student>>(example_students)
  for (id, name, degrees) in more_students {
    if ids.words().has(id) {
      students.push(Student { id, name, degrees: sample_degrees(degrees) })
    }
  }

  write_file("s", json.encode(students))
}

pub fn with_ten_students(scene: fn()) {
  with_example(() => {
    add_students("S6 S7 S8 S9 S10")
    scene()
  })
}

pub fn run_with_rulings(rulings: List<Ruling>, options: Str) -> CommandResult {
  write_file("r", json.encode(rulings))
  run_command("c p s --rulings r {options}")
}

pub fn verdict_lines(arguments: Str) -> List<Text> {
  run_command(arguments).stdout
    .lines()
    .filter(line => not line.starts_with(" "))
    .map(line => copy line)
}

// The text of one decision, without its indentation. Each branch is a list of lines.
pub data Report { verdict: Text, branches: List<List<Text>> = [], rulings: List<Text> = [] }

pub fn Report.new(printed: CommandResult) -> Report {
  expect printed is CommandResult { exit_code: 0, stderr: "", .. }
  lines = printed.stdout.lines()
  verdict = lines[0].split_text(": ").last() else panic("a split has a last part")
  var report = Report { verdict }
  for line in lines {
    if line.strip_prefix("    - ") is some(first) {
      report.branches.push([first])
    } else if line.strip_prefix("      ") is some(next) {
      report.branches[report.branches.size - 1].push(next)
    } else if line.strip_prefix("    ") is some(ruling) {
      report.rulings.push(ruling)
    }
  }

  report
}

// Returns the verdict, and then the last line of each branch.
pub fn Report.findings(self) -> List<Text> {
  [@verdict] + @branches.map(lines => lines[lines.size - 1])
}

// Returns the pairing's verdict, and then each of its lines about a ruling.
pub fn outcome(rulings: List<Ruling>, student: Str, posting: Str) -> List<Text> {
  report = Report(run_with_rulings(rulings, "--student {student} --posting {posting}"))
  [report.verdict] + report.rulings
}

// Replaces the students with S, who has one degree, and the postings with P, which has one list.
pub fn run_pairing(degree: Str, list: MajorsSource) -> Report {
  posting = PostingSource { id: "P", title: "岗位", rule: :any_degree, majors: [list] }
  write_file("p", json.encode([posting]))
  write_file("s", json.encode([
    Student { id: "S", name: "学生", degrees: [sample_degree(degree)] },
  ]))
  Report(run_command("c p s"))
}

pub fn refusal(message: Str) -> CommandResult {
  CommandResult { exit_code: 2, stderr: "eligibility: {message}\n" }
}

// Runs the command after replacing some text in one of the example's files.
fn run_with_change(file: Str, before: Str, after: Str) -> CommandResult {
  original = scenarios.read_file(file) else panic("it's one of the example's files")
  write_file(file, original.replace(before, after))
  result = run_command("c p s")
  write_file(file, original)
  result
}

test "every student is paired with every posting, unless one is chosen" with scenarios {
  with_example(() => {
    expect verdict_lines("c p s").size == 15
    expect verdict_lines("c p s --posting P1").size == 5
    expect verdict_lines("c p s --student S3") == [
      "S3 张敏 for P1 软件开发: ineligible",
      "S3 张敏 for P2 国土空间规划: eligible",
      "S3 张敏 for P3 信息技术教师: ineligible",
    ]
  })
}

test "with no students or no postings, nothing is printed" with scenarios {
  (file, arguments) = each(("s", "c p s"), ("p", "c p s --questions"))
  with_example(() => {
    write_file(file, "[]")
    expect run_command(arguments) == CommandResult {}
  })
}

test "an empty list of rulings, or a byte-order mark, changes nothing" with scenarios {
  with_example(() => {
    without = CommandResult { stdout: run_command("c p s").stdout }
    expect run_with_rulings([], "") == without
    write_file("s", concat(["\u{feff}", example_students]))
    expect run_command("c p s") == without
  })
}

test "a mistake is reported with its file, and nothing is decided" with scenarios {
  with_example(() => {
    expect run_command("c p x") == refusal("x: no such file or folder")
    expect run_command("c p s --student S9") == refusal("s: no student has the id S9")
    expect run_command("c p s --posting P9") == refusal("p: no posting has the id P9")
    write_file("s", example_students.replace("S5", "S1"))
    expect run_command("c p s") == refusal("s: the id S1 is given twice")
    write_file("p", example_postings.replace(`["0812"]`, `["081201"]`))
    expect run_command("c p s") == refusal("p: posting P3: master 2022/081201 isn't in the catalog")
    write_file("c", example_catalog.replace(`["080605"]`, `["80605"]`))
    expect run_command("c p s")
      == refusal("c: a mapping names bachelor 1998/80605, which isn't in the catalog")
  })
}

test "a mistake in the catalog or a posting is explained" with scenarios {
  with_example(() => {
    for (before, after, message) in [
      (`"edition": "2020"`, `"edition": "2012"`, "the bachelor edition 2012 is given twice"),
      (`"code": "080910T"`, `"code": "070502"`, "bachelor 2020/070502 is given twice"),
      (
        `"to": "2022"`,
        `"to": "2020"`,
        "a mapping names the master edition 2020, which isn't in the catalog",
      ),
      (
        `"doctor"], "rows"`,
        `"doctor", "doctor"], "rows"`,
        "the doctor mapping from 2011 to 2022 is given twice",
      ),
      (`"to": "2022"`, `"to": "2011"`, "the master mappings lead from 2011 back to 2011"),
    ] {
      expect run_with_change("c", before, after) == refusal("c: {message}")
    }

    for (before, after, message) in [
      (`["0812"]`, "[]", "P3: it accepts no master major"),
      (`["080903"]`, `["0809"]`, "P1: bachelor 2020/0809 is both accepted and excluded"),
      (
        `"master", "edition": "2022"`,
        `"bachelor", "edition": "2020"`,
        "P3: it has two lists of bachelor majors",
      ),
      (
        `{"level": "bachelor", "edition": "2012", "accept": ["070503", "081201"]}`,
        "",
        "P2: it lists no majors",
      ),
    ] {
      expect run_with_change("p", before, after) == refusal("p: posting {message}")
    }
  })
}

test "a reader that goes away ends the tool with 141" with scenarios {
  with_example(() => {
    process = start_command("c p s")
    process.close_output()
    expect process.wait_for_exit(1m) == 141
  })
}

test "an id chooses only the student or the posting that has exactly that id" with scenarios {
  with_example(() => {
    write_file("s", example_students.replace("S2", "S10"))
    write_file("p", example_postings.replace("P2", "P10"))
    expect verdict_lines("c p s --student S1 --posting P1") == ["S1 王芳 for P1 软件开发: eligible"]
  })
}

test "a second --student or --posting is refused, even with the same id" with scenarios {
  with_example(() => {
    for (options, repeated) in [
      ("--student S1 --student S2", "--student"),
      ("--student S1 --student S2 --posting P1", "--student"),
      ("--student=S1 --posting P1 --student S1", "--student"),
      ("--posting P1 --posting P1", "--posting"),
      ("--posting P1 --json --posting=P2 --posting P3", "--posting"),
    ] {
      expect run_command("c p s {options}") is CommandResult { exit_code: 2, stdout: "", stderr }
        and stderr.starts_with("eligibility: {repeated}")
    }

    // Repeating a flag loses nothing.
    expect run_command("c p s --json --json") == run_command("c p s --json")
  })
}

test "an id that's empty or begins with a space is refused, by its place" with scenarios {
  reason = "has an id that's empty or begins with a space"
  with_example(() => {
    expect run_with_change("s", `"S2"`, `""`) == refusal("s: entry 2 {reason}")
    expect run_with_change("s", `"S5"`, `" S5"`) == refusal("s: entry 5 {reason}")
    expect run_with_change("p", `"P1"`, `""`) == refusal("p: entry 1 {reason}")
    expect run_with_change("p", `"P3"`, `" P3"`) == refusal("p: entry 3 {reason}")
    write_file("s", example_students.replace(`"S2"`, `""`))
    expect run_command("c p s --student S1") == refusal("s: entry 2 {reason}")
  })
}
