// These tests run the real main on a simulated machine.
import server/scenarios { CommandResult, run_command, start_command, write_file }
import ./samples { example_catalog, example_postings, example_students }

fn with_example(scene: fn()) {
  scenarios.run(main, autostart: false, () => {
    write_file("c", example_catalog)
    write_file("p", example_postings)
    write_file("s", example_students)
    scene()
  })
}

fn verdict_lines(arguments: Str) -> List<Text> {
  run_command(arguments).stdout
    .lines()
    .filter(line => not line.starts_with(" "))
    .map(line => copy line)
}

fn refusal(message: Str) -> CommandResult {
  CommandResult { exit_code: 2, stderr: "eligibility: {message}\n" }
}

test "every student is paired with every posting, unless one is chosen" with scenarios {
  with_example(() => {
    expect verdict_lines("c p s").size == 15
    expect verdict_lines("c p s --posting P1").size == 5
    expect verdict_lines("c p s --student S3") == [
      "S3 张敏 for P1 软件开发: ineligible",
      "S3 张敏 for P2 国土空间规划: eligible",
      "S3 张敏 for P3 信息技术教师: ineligible",
    ]
  })
}

test "a decision is one line of JSON" with scenarios {
  from = `{"edition":"1998","level":"bachelor","code":"080901"}`
  to = `{"edition":"2012","level":"bachelor","code":"081201"}`
  stdout = `{"student":"S3","posting":"P2","rule":"highest_degree",`
    + `"decision":{"verdict":"eligible","levels":[{"level":"bachelor","verdict":"eligible",`
    + `"degrees":[{"degree":`
    + from
    + `,"verdict":"eligible","branches":[`
    + `{"chain":[{"from":`
    + from
    + `,"relation":"renamed_to","to":`
    + to
    + `}],`
    + `"end":`
    + to
    + `,"finding":{"arrived":{"accepted":`
    + to
    + `}}}]}]}],"ignored":[]}}`
    + "\n"
  with_example(() => {
    expect run_command("c p s --student S3 --posting P2 --json") == CommandResult { stdout }
  })
}

test "a mistake is reported with its file, and nothing is decided" with scenarios {
  with_example(() => {
    expect run_command("c p x") == refusal("x: no such file or folder")
    expect run_command("c p s --student S9") == refusal("s: no student has the id S9")
    expect run_command("c p s --posting P9") == refusal("p: no posting has the id P9")
    write_file("s", example_students.replace("S5", "S1"))
    expect run_command("c p s") == refusal("s: the id S1 is given twice")
    write_file("p", example_postings.replace(`["0812"]`, `["081201"]`))
    expect run_command("c p s") == refusal("p: posting P3: master 2022/081201 isn't in the catalog")
    write_file("c", example_catalog.replace(`["080605"]`, `["80605"]`))
    expect run_command("c p s")
      == refusal("c: a mapping names bachelor 1998/80605, which isn't in the catalog")
  })
}

// Runs the command after replacing some text in one of the example's files.
fn run_with_change(file: Str, before: Str, after: Str) -> CommandResult {
  original = scenarios.read_file(file) else panic("it's one of the example's files")
  write_file(file, original.replace(before, after))
  result = run_command("c p s")
  write_file(file, original)
  result
}

test "a mistake in the catalog or a posting is explained" with scenarios {
  with_example(() => {
    for (before, after, message) in [
      (`"edition": "2020"`, `"edition": "2012"`, "the bachelor edition 2012 is given twice"),
      (`"code": "080910T"`, `"code": "070502"`, "bachelor 2020/070502 is given twice"),
      (
        `"to": "2022"`,
        `"to": "2020"`,
        "a mapping names the master edition 2020, which isn't in the catalog",
      ),
      (
        `"doctor"], "rows"`,
        `"doctor", "doctor"], "rows"`,
        "the doctor mapping from 2011 to 2022 is given twice",
      ),
      (`"to": "2022"`, `"to": "2011"`, "the master mappings lead from 2011 back to 2011"),
    ] {
      expect run_with_change("c", before, after) == refusal("c: {message}")
    }

    for (before, after, message) in [
      (`["0812"]`, "[]", "P3: it accepts no master major"),
      (`["080903"]`, `["0809"]`, "P1: bachelor 2020/0809 is both accepted and excluded"),
      (
        `"master", "edition": "2022"`,
        `"bachelor", "edition": "2020"`,
        "P3: it has two lists of bachelor majors",
      ),
      (
        `{"level": "bachelor", "edition": "2012", "accept": ["070503", "081201"]}`,
        "",
        "P2: it lists no majors",
      ),
    ] {
      expect run_with_change("p", before, after) == refusal("p: posting {message}")
    }
  })
}

test "a reader that goes away ends the tool with 141" with scenarios {
  with_example(() => {
    process = start_command("c p s")
    process.close_output()
    expect process.wait_for_exit(1m) == 141
  })
}

test "an id chooses only the student or the posting that has exactly that id" with scenarios {
  with_example(() => {
    write_file("s", example_students.replace("S2", "S10"))
    write_file("p", example_postings.replace("P2", "P10"))
    expect verdict_lines("c p s --student S1 --posting P1") == ["S1 王芳 for P1 软件开发: eligible"]
  })
}

test "a second --student or --posting is refused, even with the same id" with scenarios {
  with_example(() => {
    for (options, repeated) in [
      ("--student S1 --student S2", "--student"),
      ("--student S1 --student S2 --posting P1", "--student"),
      ("--student=S1 --posting P1 --student S1", "--student"),
      ("--posting P1 --posting P1", "--posting"),
      ("--posting P1 --json --posting=P2 --posting P3", "--posting"),
    ] {
      expect run_command("c p s {options}") is CommandResult { exit_code: 2, stdout: "", stderr }
        and stderr.starts_with("eligibility: {repeated}")
    }

    // Repeating a flag loses nothing.
    expect run_command("c p s --json --json") == run_command("c p s --json")
  })
}

test "an id that's empty or begins with a space is refused, by its place" with scenarios {
  reason = "has an id that's empty or begins with a space"
  with_example(() => {
    expect run_with_change("s", `"S2"`, `""`) == refusal("s: entry 2 {reason}")
    expect run_with_change("s", `"S5"`, `" S5"`) == refusal("s: entry 5 {reason}")
    expect run_with_change("p", `"P1"`, `""`) == refusal("p: entry 1 {reason}")
    expect run_with_change("p", `"P3"`, `" P3"`) == refusal("p: entry 3 {reason}")
    write_file("s", example_students.replace(`"S2"`, `""`))
    expect run_command("c p s --student S1") == refusal("s: entry 2 {reason}")
  })
}

test "a longer route's branch comes after the shortest's, in text and in JSON" with scenarios {
  shortcut = `{"from": "1998", "to": "2020", "levels": ["bachelor"], `
    + `"rows": [{"from": ["0806"], "to": ["080901"]}]},`
  with_example(() => {
    write_file("c", example_catalog.replace(`"mappings": [`, `"mappings": [` + shortcut))
    write_file("s", example_students.replace("080619W", "080613W"))
    stdout = """
      S1 王芳 for P1 软件开发: needs the employer's ruling
        Rule: any one degree may match
        bachelor 1998/080613W 网络工程: needs the employer's ruling
          - 1998/080613W 网络工程 has no row of its own, so follows its category 1998/0806 电气信息类
            1998/0806 电气信息类 was renamed or renumbered to 2020/080901 计算机科学与技术
            2020/080901 计算机科学与技术 is accepted through the category 2020/0809 计算机类
          - 1998/080613W 网络工程 was renamed or renumbered to 2012/080903 网络工程
            2012/080903 网络工程 is unchanged in 2020/080903 网络工程
            2020/080903 网络工程 is excluded
      """
    expect run_command("c p s --student S1 --posting P1") == CommandResult { stdout: "{stdout}\n" }
    line = run_command("c p s --student S1 --posting P1 --json").stdout
    expect line.split_text(`"finding":{"arrived":`).list() is [_, first, second]
      and first.starts_with(`{"accepted":`)
      and second.starts_with(`{"excluded":`)
  })
}

// Four editions for three levels, in the last of which the major a is divided in three.
const long_catalog = """
  \{"editions": [
    \{"edition": "1", "levels": LEVELS, "subjects": [\{"code": "a", "name": "A"}]},
    \{"edition": "2", "levels": LEVELS, "subjects": [\{"code": "a", "name": "A"}]},
    \{"edition": "3", "levels": LEVELS, "subjects": [\{"code": "a", "name": "A"}]},
    \{"edition": "4", "levels": LEVELS, "subjects": [
      \{"code": "x", "name": "X"}, \{"code": "y", "name": "Y"}, \{"code": "z", "name": "Z"}]}],
  "mappings": [
    \{"from": "1", "to": "2", "levels": LEVELS, "rows": [\{"from": ["a"], "to": ["a"]}]},
    \{"from": "2", "to": "3", "levels": LEVELS, "rows": [\{"from": ["a"], "to": ["a"]}]},
    \{"from": "3", "to": "4", "levels": LEVELS, "rows": [\{"from": ["a"], "to": ["x", "y", "z"]}]}]}
  """

test "every degree, list, branch and link gets from the files to the report" with scenarios {
  scenarios.run(main, autostart: false, () => {
    write_file("c", long_catalog.replace("LEVELS", `["bachelor", "master", "doctor"]`))
    write_file(
      "p",
      """
        [\{"id": "P", "title": "研究员", "rule": "every_level", "majors": [
          \{"level": "bachelor", "edition": "3", "accept": ["a"]},
          \{"level": "master", "edition": "1", "accept": ["a"]},
          \{"level": "doctor", "edition": "4", "accept": ["x", "y"]}]}]
        """,
    )
    write_file(
      "s",
      """
        [\{"id": "S", "name": "赵磊", "degrees": [
          \{"level": "bachelor", "edition": "3", "code": "a"},
          \{"level": "master", "edition": "4", "code": "z"},
          \{"level": "doctor", "edition": "3", "code": "a"}]}]
        """,
    )
    stdout = """
      S 赵磊 for P 研究员: needs the employer's ruling
        Rule: a degree must match at every listed level
        bachelor 3/a A: eligible
          - 3/a A is accepted
        master 4/z Z: eligible
          - 4/z Z was divided from 3/a A
            3/a A is unchanged in 2/a A
            2/a A is unchanged in 1/a A
            1/a A is accepted
        doctor 3/a A: needs the employer's ruling
          - 3/a A was divided into 4/x X
            4/x X is accepted
          - 3/a A was divided into 4/y Y
            4/y Y is accepted
          - 3/a A was divided into 4/z Z
            4/z Z isn't listed
      """
    expect run_command("c p s") == CommandResult { stdout: "{stdout}\n" }
  })
}
