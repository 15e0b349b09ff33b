// These tests run the real main on a simulated machine.
import json
import server/scenarios { CommandResult, run_command, start_command, write_file }
import ./catalog { CatalogSource }
import ./majors { MajorsSource }
import ./postings { PostingSource }
import ./rulings { Ruling }
import ./samples {
  accepting, any_major_but, bachelor, example_catalog, example_postings, example_students, grant,
  mapping, refuse, sample_degree, sample_degrees,
}
import ./verdicts { Verdict }

fn with_example(scene: fn()) {
  scenarios.run(main, autostart: false, () => {
    write_file("c", example_catalog)
    write_file("p", example_postings)
    write_file("s", example_students)
    scene()
  })
}

// Whom a test may add to the example's five students: each one's id, name and degrees.
const more_students = [
  ("S6", "赵磊", "1998/070702"),
  ("S7", "孙悦", "1998/070702 2012/081201"),
  ("S8", "周杰", "foreign/CS"),
  ("S9", "郑华", "foreign/CS"),
  ("S10", "吴婷", "foreign/CS 2012/080901 master:foreign/CS"),
  ("S11", "冯雪", "foreign/CS master:foreign/CS"),
  ("S12", "韩梅", "master:2022/0812"),
  ("S13", "杨帆", "associate:2021/510201"),
]

fn add_students(ids: Str) {
  var students = json.decode<List<Student>>(example_students)
  for (id, name, degrees) in more_students {
    if ids.words().has(id) {
      students.push(Student { id, name, degrees: sample_degrees(degrees) })
    }
  }

  write_file("s", json.encode(students))
}

fn with_ten_students(scene: fn()) {
  with_example(() => {
    add_students("S6 S7 S8 S9 S10")
    scene()
  })
}

fn run_with_rulings(rulings: List<Ruling>, options: Str) -> CommandResult {
  write_file("r", json.encode(rulings))
  run_command("c p s --rulings r {options}")
}

fn verdict_lines(arguments: Str) -> List<Text> {
  run_command(arguments).stdout
    .lines()
    .filter(line => not line.starts_with(" "))
    .map(line => copy line)
}

// The text of one decision, without its indentation. Each branch is a list of lines.
data Report { verdict: Text, branches: List<List<Text>> = [], rulings: List<Text> = [] }

fn Report.new(printed: CommandResult) -> Report {
  expect printed is CommandResult { exit_code: 0, stderr: "", .. }
  lines = printed.stdout.lines()
  verdict = lines[0].split_text(": ").last() else panic("a split has a last part")
  var report = Report { verdict }
  for line in lines {
    if line.strip_prefix("    - ") is some(first) {
      report.branches.push([first])
    } else if line.strip_prefix("      ") is some(next) {
      report.branches[report.branches.size - 1].push(next)
    } else if line.strip_prefix("    ") is some(ruling) {
      report.rulings.push(ruling)
    }
  }

  report
}

// Returns the verdict, and then the last line of each branch.
fn Report.findings(self) -> List<Text> {
  [@verdict] + @branches.map(lines => lines[lines.size - 1])
}

// Returns the pairing's verdict, and then each of its lines about a ruling.
fn outcome(rulings: List<Ruling>, student: Str, posting: Str) -> List<Text> {
  report = Report(run_with_rulings(rulings, "--student {student} --posting {posting}"))
  [report.verdict] + report.rulings
}

// Replaces the students with S, who has one degree, and the postings with P, which has one list.
fn run_pairing(degree: Str, list: MajorsSource) -> Report {
  posting = PostingSource { id: "P", title: "岗位", rule: :any_degree, majors: [list] }
  write_file("p", json.encode([posting]))
  write_file("s", json.encode([
    Student { id: "S", name: "学生", degrees: [sample_degree(degree)] },
  ]))
  Report(run_command("c p s"))
}

fn refusal(message: Str) -> CommandResult {
  CommandResult { exit_code: 2, stderr: "eligibility: {message}\n" }
}

// Runs the command after replacing some text in one of the example's files.
fn run_with_change(file: Str, before: Str, after: Str) -> CommandResult {
  original = scenarios.read_file(file) else panic("it's one of the example's files")
  write_file(file, original.replace(before, after))
  result = run_command("c p s")
  write_file(file, original)
  result
}

test "every student is paired with every posting, unless one is chosen" with scenarios {
  with_example(() => {
    expect verdict_lines("c p s").size == 15
    expect verdict_lines("c p s --posting P1").size == 5
    expect verdict_lines("c p s --student S3") == [
      "S3 张敏 for P1 软件开发: ineligible",
      "S3 张敏 for P2 国土空间规划: eligible",
      "S3 张敏 for P3 信息技术教师: ineligible",
    ]
  })
}

test "a decision is one line of JSON" with scenarios {
  from = `{"edition":"1998","level":"bachelor","code":"080901"}`
  to = `{"edition":"2012","level":"bachelor","code":"081201"}`
  stdout = `{"student":"S3","posting":"P2","rule":"highest_degree",`
    + `"decision":{"verdict":"eligible","levels":[{"level":"bachelor","verdict":"eligible",`
    + `"degrees":[{"degree":`
    + from
    + `,"verdict":"eligible","branches":[`
    + `{"chain":[{"from":`
    + from
    + `,"relation":"renamed_to","to":`
    + to
    + `}],`
    + `"end":`
    + to
    + `,"finding":{"arrived":{"accepted":`
    + to
    + `}}}]}]}],"ignored":[]}}`
    + "\n"
  with_example(() => {
    expect run_command("c p s --student S3 --posting P2 --json") == CommandResult { stdout }
  })
}

test "a mistake is reported with its file, and nothing is decided" with scenarios {
  with_example(() => {
    expect run_command("c p x") == refusal("x: no such file or folder")
    expect run_command("c p s --student S9") == refusal("s: no student has the id S9")
    expect run_command("c p s --posting P9") == refusal("p: no posting has the id P9")
    write_file("s", example_students.replace("S5", "S1"))
    expect run_command("c p s") == refusal("s: the id S1 is given twice")
    write_file("p", example_postings.replace(`["0812"]`, `["081201"]`))
    expect run_command("c p s") == refusal("p: posting P3: master 2022/081201 isn't in the catalog")
    write_file("c", example_catalog.replace(`["080605"]`, `["80605"]`))
    expect run_command("c p s")
      == refusal("c: a mapping names bachelor 1998/80605, which isn't in the catalog")
  })
}

test "a mistake in the catalog or a posting is explained" with scenarios {
  with_example(() => {
    for (before, after, message) in [
      (`"edition": "2020"`, `"edition": "2012"`, "the bachelor edition 2012 is given twice"),
      (`"code": "080910T"`, `"code": "070502"`, "bachelor 2020/070502 is given twice"),
      (
        `"to": "2022"`,
        `"to": "2020"`,
        "a mapping names the master edition 2020, which isn't in the catalog",
      ),
      (
        `"doctor"], "rows"`,
        `"doctor", "doctor"], "rows"`,
        "the doctor mapping from 2011 to 2022 is given twice",
      ),
      (`"to": "2022"`, `"to": "2011"`, "the master mappings lead from 2011 back to 2011"),
    ] {
      expect run_with_change("c", before, after) == refusal("c: {message}")
    }

    for (before, after, message) in [
      (`["0812"]`, "[]", "P3: it accepts no master major"),
      (`["080903"]`, `["0809"]`, "P1: bachelor 2020/0809 is both accepted and excluded"),
      (
        `"master", "edition": "2022"`,
        `"bachelor", "edition": "2020"`,
        "P3: it has two lists of bachelor majors",
      ),
      (
        `{"level": "bachelor", "edition": "2012", "accept": ["070503", "081201"]}`,
        "",
        "P2: it lists no majors",
      ),
    ] {
      expect run_with_change("p", before, after) == refusal("p: posting {message}")
    }
  })
}

test "a reader that goes away ends the tool with 141" with scenarios {
  with_example(() => {
    process = start_command("c p s")
    process.close_output()
    expect process.wait_for_exit(1m) == 141
  })
}

test "an id chooses only the student or the posting that has exactly that id" with scenarios {
  with_example(() => {
    write_file("s", example_students.replace("S2", "S10"))
    write_file("p", example_postings.replace("P2", "P10"))
    expect verdict_lines("c p s --student S1 --posting P1") == ["S1 王芳 for P1 软件开发: eligible"]
  })
}

test "a second --student or --posting is refused, even with the same id" with scenarios {
  with_example(() => {
    for (options, repeated) in [
      ("--student S1 --student S2", "--student"),
      ("--student S1 --student S2 --posting P1", "--student"),
      ("--student=S1 --posting P1 --student S1", "--student"),
      ("--posting P1 --posting P1", "--posting"),
      ("--posting P1 --json --posting=P2 --posting P3", "--posting"),
    ] {
      expect run_command("c p s {options}") is CommandResult { exit_code: 2, stdout: "", stderr }
        and stderr.starts_with("eligibility: {repeated}")
    }

    // Repeating a flag loses nothing.
    expect run_command("c p s --json --json") == run_command("c p s --json")
  })
}

test "an id that's empty or begins with a space is refused, by its place" with scenarios {
  reason = "has an id that's empty or begins with a space"
  with_example(() => {
    expect run_with_change("s", `"S2"`, `""`) == refusal("s: entry 2 {reason}")
    expect run_with_change("s", `"S5"`, `" S5"`) == refusal("s: entry 5 {reason}")
    expect run_with_change("p", `"P1"`, `""`) == refusal("p: entry 1 {reason}")
    expect run_with_change("p", `"P3"`, `" P3"`) == refusal("p: entry 3 {reason}")
    write_file("s", example_students.replace(`"S2"`, `""`))
    expect run_command("c p s --student S1") == refusal("s: entry 2 {reason}")
  })
}

test "a longer route's branch comes after the shortest's, in text and in JSON" with scenarios {
  shortcut = `{"from": "1998", "to": "2020", "levels": ["bachelor"], `
    + `"rows": [{"from": ["0806"], "to": ["080901"]}]},`
  with_example(() => {
    write_file("c", example_catalog.replace(`"mappings": [`, `"mappings": [` + shortcut))
    write_file("s", example_students.replace("080619W", "080613W"))
    stdout = """
      S1 王芳 for P1 软件开发: needs the employer's ruling
        Rule: any one degree may match
        bachelor 1998/080613W 网络工程: needs the employer's ruling
          - 1998/080613W 网络工程 has no row of its own, so follows its category 1998/0806 电气信息类
            1998/0806 电气信息类 was renamed or renumbered to 2020/080901 计算机科学与技术
            2020/080901 计算机科学与技术 is accepted through the category 2020/0809 计算机类
          - 1998/080613W 网络工程 was renamed or renumbered to 2012/080903 网络工程
            2012/080903 网络工程 is unchanged in 2020/080903 网络工程
            2020/080903 网络工程 is excluded
      """
    expect run_command("c p s --student S1 --posting P1") == CommandResult { stdout: "{stdout}\n" }
    line = run_command("c p s --student S1 --posting P1 --json").stdout
    expect line.split_text(`"finding":{"arrived":`).list() is [_, first, second]
      and first.starts_with(`{"accepted":`)
      and second.starts_with(`{"excluded":`)
  })
}

// Four editions for three levels, in the last of which the major a is divided in three.
const long_catalog = """
  \{"editions": [
    \{"edition": "1", "levels": LEVELS, "subjects": [\{"code": "a", "name": "A"}]},
    \{"edition": "2", "levels": LEVELS, "subjects": [\{"code": "a", "name": "A"}]},
    \{"edition": "3", "levels": LEVELS, "subjects": [\{"code": "a", "name": "A"}]},
    \{"edition": "4", "levels": LEVELS, "subjects": [
      \{"code": "x", "name": "X"}, \{"code": "y", "name": "Y"}, \{"code": "z", "name": "Z"}]}],
  "mappings": [
    \{"from": "1", "to": "2", "levels": LEVELS, "rows": [\{"from": ["a"], "to": ["a"]}]},
    \{"from": "2", "to": "3", "levels": LEVELS, "rows": [\{"from": ["a"], "to": ["a"]}]},
    \{"from": "3", "to": "4", "levels": LEVELS, "rows": [\{"from": ["a"], "to": ["x", "y", "z"]}]}]}
  """

test "every degree, list, branch and link gets from the files to the report" with scenarios {
  scenarios.run(main, autostart: false, () => {
    write_file("c", long_catalog.replace("LEVELS", `["bachelor", "master", "doctor"]`))
    write_file(
      "p",
      """
        [\{"id": "P", "title": "研究员", "rule": "every_level", "majors": [
          \{"level": "bachelor", "edition": "3", "accept": ["a"]},
          \{"level": "master", "edition": "1", "accept": ["a"]},
          \{"level": "doctor", "edition": "4", "accept": ["x", "y"]}]}]
        """,
    )
    write_file(
      "s",
      """
        [\{"id": "S", "name": "赵磊", "degrees": [
          \{"level": "bachelor", "edition": "3", "code": "a"},
          \{"level": "master", "edition": "4", "code": "z"},
          \{"level": "doctor", "edition": "3", "code": "a"}]}]
        """,
    )
    stdout = """
      S 赵磊 for P 研究员: needs the employer's ruling
        Rule: a degree must match at every listed level
        bachelor 3/a A: eligible
          - 3/a A is accepted
        master 4/z Z: eligible
          - 4/z Z was divided from 3/a A
            3/a A is unchanged in 2/a A
            2/a A is unchanged in 1/a A
            1/a A is accepted
        doctor 3/a A: needs the employer's ruling
          - 3/a A was divided into 4/x X
            4/x X is accepted
          - 3/a A was divided into 4/y Y
            4/y Y is accepted
          - 3/a A was divided into 4/z Z
            4/z Z isn't listed
      """
    expect run_command("c p s") == CommandResult { stdout: "{stdout}\n" }
  })
}

test "a granted degree is eligible, and its ruling follows its branches" with scenarios {
  with_ten_students(() => {
    write_file(
      "r",
      `[{"posting": "P2", "degree": {"edition": "1998", "level": "bachelor", "code": "070702"}, `
        + `"answer": "granted", "note": "电话确认"}]`,
    )
    stdout = """
      S2 李强 for P2 国土空间规划: eligible
        Rule: the highest degree must match
        bachelor 1998/070702 资源环境与城乡规划管理: eligible
          - 1998/070702 资源环境与城乡规划管理 was divided into 2012/070502 自然地理与资源环境
            2012/070502 自然地理与资源环境 isn't listed
          - 1998/070702 资源环境与城乡规划管理 was divided into 2012/070503 人文地理与城乡规划
            2012/070503 人文地理与城乡规划 is accepted
          Ruling: granted for this major (电话确认)
      """
    expect run_command("c p s --rulings r --student S2 --posting P2")
      == CommandResult { stdout: "{stdout}\n" }
    expect verdict_lines("c p s --rulings r --student S6 --posting P2")
      == ["S6 赵磊 for P2 国土空间规划: eligible"]

    // Only the verdicts change in the JSON, and the degree gains its ruling.
    ruling = `"ruling":{"answer":"granted","applied":true,"note":"电话确认"}`
    before = run_command("c p s --student S2 --posting P2 --json").stdout
    expect run_command("c p s --rulings r --student S2 --posting P2 --json").stdout
      == before
        .replace("needs_ruling", "eligible")
        .replace(`}]}],"ignored"`, "," + ruling + `}]}],"ignored"`)
  })
}

test "a student's own ruling is applied and shown in place of the major's" with scenarios {
  (major, own) =
    (refuse("P2", "1998/070702"), Ruling { ..grant("P2", "1998/070702"), student: "S6" })
  rulings: List<Ruling> = each([major, own], [own, major])
  with_ten_students(() => {
    expect outcome(rulings, "S2", "P2") == ["ineligible", "Ruling: refused for this major"]
    expect outcome(rulings, "S6", "P2") == ["eligible", "Ruling: granted for this student"]
    expect outcome(rulings, "S7", "P2") == ["eligible", "Ruling: refused for this major"]
    expect run_with_rulings(rulings, "--student S7 --posting P2").stdout
      .contains("  bachelor 1998/070702 资源环境与城乡规划管理: ineligible\n")
    expect run_with_rulings(rulings, "--student S6 --posting P2 --json").stdout
      .contains(`"ruling":{"answer":"granted","applied":true,"student":"S6"}`)
  })
}

test "a ruling on a degree that didn't need one is shown as not applied" with scenarios {
  rulings: List<Ruling> = [grant("P1", "2012/080903"), refuse("P1", "1998/080619W")]
  with_ten_students(() => {
    expect outcome(rulings, "S4", "P1")
      == ["ineligible", "Ruling not applied: granted for this major"]
    expect outcome(rulings, "S1", "P1")
      == ["eligible", "Ruling not applied: refused for this major"]
    expect run_with_rulings(rulings, "--student S4 --posting P1 --json").stdout
      .contains(`"ruling":{"answer":"granted","applied":false}`)
    expect run_with_rulings(rulings, "--student S1 --posting P1 --json").stdout
      .contains(`"ruling":{"answer":"refused","applied":false}`)
  })
}

test "a ruling is for one posting and one level" with scenarios {
  rulings: List<Ruling> = [grant("P1", "foreign/CS"), grant("P3", "foreign/CS")]
  with_ten_students(() => {
    expect outcome(rulings, "S8", "P1")[0] == "eligible"
    expect outcome(rulings, "S8", "P2") == ["needs the employer's ruling"]
    expect outcome(rulings, "S8", "P3")[0] == "ineligible"
    expect outcome(rulings, "S10", "P3")[0] == "needs the employer's ruling"
    expect outcome(rulings + [grant("P3", "master:foreign/CS")], "S10", "P3")[0] == "eligible"
    expect outcome(rulings + [refuse("P3", "master:foreign/CS")], "S10", "P3")[0] == "ineligible"
  })
}

test "only a ruling on the degree itself settles it, even with a branch excluded" with scenarios {
  posting = PostingSource {
    id: "P4",
    title: "地理",
    rule: :any_degree,
    majors: [accepting("2012", "0705", exclude: "070502")],
  }

  with_ten_students(() => {
    write_file("p", json.encode(json.decode<List<PostingSource>>(example_postings) + [posting]))
    expect outcome([], "S2", "P4") == ["needs the employer's ruling"]
    expect outcome([grant("P4", "1998/0707"), grant("P4", "2012/070503")], "S2", "P4")
      == ["needs the employer's ruling"]

    rulings: List<Ruling> = [grant("P4", "1998/070702")]
    expect outcome(rulings, "S2", "P4") == ["eligible", "Ruling: granted for this major"]
    expect run_with_rulings(rulings, "--student S2 --posting P4").stdout.lines()[4]
      == "      2012/070502 自然地理与资源环境 is excluded"
  })
}

test "a mistake in the rulings stops the run, whichever pairing is chosen" with scenarios {
  first = Ruling { ..grant("P2", "1998/070702"), note: "电话确认" }
  with_ten_students(() => {
    for (second, message) in [
      (first, "an earlier entry is for the same posting, degree and student, if any"),
      (Ruling { ..first, posting: "P9" }, "no posting has the id P9"),
      (Ruling { ..first, student: "S99" }, "no student has the id S99"),
      (grant("P1", "master:foreign/CS"), "posting P1 lists no master majors"),
      (Ruling { ..first, student: "S1" }, "student S1 doesn't hold bachelor 1998/070702"),
    ] {
      expect run_with_rulings([first, second], "--student S1 --posting P1")
        == refusal("r: entry 2: {message}")
    }

    // An entry about another student and posting is no mistake.
    expect outcome([Ruling { ..first, student: "S2" }], "S1", "P1") == ["eligible"]

    expect run_with_rulings([first], "--rulings r")
        is CommandResult { exit_code: 2, stdout: "", stderr }
      and stderr.starts_with("eligibility: --rulings")
    expect run_command("c p s --rulings x") == refusal("x: no such file or folder")
    write_file("r", json.encode([first]).replace(each("granted", "note"), "maybe"))
    expect run_command("c p s --rulings r")
        is CommandResult { exit_code: 2, stdout: "", stderr: message }
      and message.starts_with("eligibility: r: ")
  })
}

test "a note can't forge a verdict's line" with scenarios {
  forged = Ruling { ..refuse("P2", "1998/070702"), note: "x\nS2: eligible" }
  with_example(() => {
    expect outcome([forged], "S2", "P2")
      == ["ineligible", "Ruling: refused for this major (x\u{fffd}S2: eligible)"]
  })
}

test "each open question is listed once, with those who wait on it" with scenarios {
  stdout = """
    P1 软件开发: bachelor foreign/CS
      Waiting: S8 周杰, S9 郑华
        - foreign/CS isn't in the catalog
    P2 国土空间规划: bachelor 1998/070702 资源环境与城乡规划管理
      Waiting: S2 李强, S6 赵磊
        - 1998/070702 资源环境与城乡规划管理 was divided into 2012/070502 自然地理与资源环境
          2012/070502 自然地理与资源环境 isn't listed
        - 1998/070702 资源环境与城乡规划管理 was divided into 2012/070503 人文地理与城乡规划
          2012/070503 人文地理与城乡规划 is accepted
    P2 国土空间规划: bachelor foreign/CS
      Waiting: S8 周杰, S9 郑华
        - foreign/CS isn't in the catalog
    P3 信息技术教师: master foreign/CS
      Waiting: S10 吴婷
        - foreign/CS isn't in the catalog
    """
  with_ten_students(() => {
    expect run_command("c p s --questions") == CommandResult { stdout: "{stdout}\n" }
  })
}

test "a question is one line of JSON, without the students who have an answer" with scenarios {
  rulings: List<Ruling> = [Ruling { ..grant("P2", "1998/070702"), student: "S2" }]
  foreign = `{"edition":"foreign","level":"bachelor","code":"CS"}`
  with_ten_students(() => {
    printed = run_with_rulings(rulings, "--questions --posting P2 --json").stdout
    [first, second] = printed.lines() else panic("there are two questions")
    expect first
      == `{"posting":"P2","degree":`
        + foreign
        + `,"students":["S8","S9"],`
        + `"branches":[{"chain":[],"end":`
        + foreign
        + `,"finding":"not_in_catalog"}]}`

    (start, branches) = second.cut_text(`"branches":`)
    expect start
      == `{"posting":"P2","degree":{"edition":"1998","level":"bachelor","code":"070702"},`
        + `"students":["S6"],`
    expect branches is some(rest)
      and run_command("c p s --student S6 --posting P2 --json").stdout
        .contains(`"branches":` + rest)
  })
}

test "--student narrows the questions, and with none nothing is printed" with scenarios {
  rulings: List<Ruling> = [Ruling { ..grant("P2", "1998/070702"), student: "S2" }]
  with_ten_students(() => {
    expect run_with_rulings(rulings, "--questions --student S2") == CommandResult {}
    expect run_with_rulings(rulings, "--questions --student S2 --json") == CommandResult {}
    expect run_with_rulings(rulings, "--questions --student S9 --posting P1").stdout.lines() == [
      "P1 软件开发: bachelor foreign/CS",
      "  Waiting: S9 郑华",
      "    - foreign/CS isn't in the catalog",
    ]
  })
}

test "a name can't forge a question's line" with scenarios {
  with_example(() => {
    write_file("s", example_students.replace("李强", `李强\nP9 x: bachelor y`))
    expect verdict_lines("c p s --questions")
      == ["P2 国土空间规划: bachelor 1998/070702 资源环境与城乡规划管理"]
  })
}

const open_postings = """
  [\{"id": "P4", "title": "综合管理", "rule": "any_degree", "majors": [
    \{"level": "bachelor", "edition": "EDITION", FIELDS}]},
  \{"id": "P5", "title": "基层服务", "rule": "highest_degree", "majors": [
    \{"level": "bachelor", "edition": "1998", "any_major": true}]},
  \{"id": "P6", "title": "数据管理", "rule": "every_level", "majors": [
    \{"level": "bachelor", "edition": "1998", "any_major": true},
    \{"level": "master", "edition": "2022", "accept": ["0812"]}]},
  \{"id": "P7", "title": "窗口服务", "rule": "any_degree", "majors": [
    \{"level": "associate", "edition": "2021", "any_major": true}]}]
  """

// Writes the postings above, with these fields and this edition in P4's list.
fn write_open_postings(fields: Str, edition: Str = "1998") {
  write_file("p", open_postings.replace("FIELDS", fields).replace("EDITION", edition))
}

fn with_open_postings(scene: fn()) {
  with_example(() => {
    add_students("S8 S11 S12 S13")
    write_open_postings(`"any_major": true`)
    scene()
  })
}

// Returns the ids of the students who have this verdict for the posting.
fn students_with(verdict: Verdict, posting: Str) -> Text {
  verdict_lines("c p s --posting {posting}")
    .filter(line => line.ends_with(": {verdict.words}"))
    .map(line => copy line.cut(' ').0)
    .join(" ")
}

test "a degree has one branch if any major will do, in text and in JSON" with scenarios {
  fields = each(`"any_major": true`, `"any_major": true, "accept": []`)
  stdout = """
    S2 李强 for P4 综合管理: eligible
      Rule: any one degree may match
      bachelor 1998/070702 资源环境与城乡规划管理: eligible
        - 1998/070702 资源环境与城乡规划管理 is accepted, as any major will do
    """
  line = `{"student":"S8","posting":"P4","rule":"any_degree","decision":{"verdict":"eligible",`
    + `"levels":[{"level":"bachelor","verdict":"eligible","degrees":[{"degree":DEGREE,`
    + `"verdict":"eligible","branches":[{"chain":[],"end":DEGREE,"finding":"any_major"}]}]}],`
    + `"ignored":[]}}`
  with_open_postings(() => {
    write_open_postings(fields)
    expect run_command("c p s --student S2 --posting P4") == CommandResult { stdout: "{stdout}\n" }
    expect run_command("c p s --student S8 --posting P4").stdout.lines()[3..]
      == ["    - foreign/CS is accepted, as any major will do"]
    expect run_command("c p s --student S8 --posting P4 --json").stdout
      == line.replace("DEGREE", `{"edition":"foreign","level":"bachelor","code":"CS"}`) + "\n"
  })
}

test "the posting's rule picks and combines the degrees for an any_major list" with scenarios {
  with_open_postings(() => {
    for (posting, eligible, in_doubt, ineligible) in [
      ("P4", "S1 S2 S3 S4 S5 S8 S11", "", "S12 S13"),
      ("P5", "S1 S2 S3 S4 S8", "", "S5 S11 S12 S13"),
      ("P6", "S5", "S11", "S1 S2 S3 S4 S8 S12 S13"),
      ("P7", "S13", "", "S1 S2 S3 S4 S5 S8 S11 S12"),
    ] {
      expect students_with(:eligible, posting) == eligible
      expect students_with(:needs_ruling, posting) == in_doubt
      expect students_with(:ineligible, posting) == ineligible
    }
  })
}

test "nobody waits on a degree if any major will do, and its ruling isn't applied" with scenarios {
  stdout = """
    P6 数据管理: master foreign/CS
      Waiting: S11 冯雪
        - foreign/CS isn't in the catalog
    """
  rulings: List<Ruling> = [refuse("P4", "foreign/CS"), grant("P6", "master:foreign/CS")]
  with_open_postings(() => {
    expect run_command("c p s --questions") == CommandResult { stdout: "{stdout}\n" }
    expect outcome(rulings, "S8", "P4")
      == ["eligible", "Ruling not applied: refused for this major"]
    expect outcome(rulings, "S11", "P6") == ["eligible", "Ruling: granted for this major"]
    expect run_with_rulings(rulings, "--questions") == CommandResult {}
  })
}

test "a mistake about any_major stops the run, whichever posting is chosen" with scenarios {
  with_open_postings(() => {
    for (fields, message) in [
      (
        `true, "accept": ["08"]`,
        "posting P4: its bachelor list has both any_major and codes to accept",
      ),
      (`true, "exclude": ["8"]`, "posting P4: bachelor 1998/8 isn't in the catalog"),
      ("false", "posting P4: it accepts no bachelor major"),
      (`"yes"`, `"[0].majors[0].any_major": must be true or false`),
      ("null", `"[0].majors[0].any_major": is null`),
      (`true, "accept": null`, `"[0].majors[0].accept": is null`),
    ] {
      write_open_postings(`"any_major": ` + fields)
      expect run_command("c p s") == refusal("p: {message}")
      expect run_command("c p s --posting P5") == refusal("p: {message}")
    }
  })
}

test "an any_major that's false is the same as none" with scenarios {
  with_open_postings(() => {
    write_open_postings(`"accept": ["08"]`)
    without = (run_command("c p s"), run_command("c p s --json"))
    write_open_postings(`"any_major": false, "accept": ["08"]`)
    expect (run_command("c p s"), run_command("c p s --json")) == without
    expect outcome([], "S1", "P4") == ["eligible"]
    expect outcome([], "S2", "P4") == ["ineligible"]
    expect outcome([], "S8", "P4") == ["needs the employer's ruling"]
  })
}

test "an exclusion beside any_major holds back all who aren't clear of it" with scenarios {
  stdout = """
    P4 综合管理: bachelor foreign/CS
      Waiting: S8 周杰, S11 冯雪
        - foreign/CS isn't in the catalog
    P4 综合管理: bachelor 1998/070702 资源环境与城乡规划管理
      Waiting: S2 李强
        - 1998/070702 资源环境与城乡规划管理 was divided into 2012/070502 自然地理与资源环境
          2012/070502 自然地理与资源环境 is excluded
        - 1998/070702 资源环境与城乡规划管理 was divided into 2012/070503 人文地理与城乡规划
          2012/070503 人文地理与城乡规划 is accepted, as it isn't excluded
    """
  with_open_postings(() => {
    write_open_postings(`"any_major": true, "exclude": ["070502", "081201"]`, edition: "2012")
    expect students_with(:eligible, "P4") == "S1 S4 S5"
    expect students_with(:ineligible, "P4") == "S3 S12 S13"
    expect run_command("c p s --questions --posting P4") == CommandResult { stdout: "{stdout}\n" }
    expect run_command("c p s --student S2 --posting P4 --json").stdout
      .contains(`"finding":{"arrived":"not_excluded"}`)
    expect outcome([grant("P4", "1998/070702")], "S2", "P4")
      == ["eligible", "Ruling: granted for this major"]
  })
}

test "beside an exclusion, a degree that isn't in the catalog goes to the employer" with scenarios {
  degree = each("2020/80903", "2024/080903", "foreign/CS")
  with_example(() => {
    expect run_pairing(degree, any_major_but("2020", "080903")) == Report {
      verdict: "needs the employer's ruling",
      branches: [["{degree} isn't in the catalog"]],
    }

    expect run_command("c p s --questions").stdout.lines()
      == ["P 岗位: bachelor {degree}", "  Waiting: S 学生", "    - {degree} isn't in the catalog"]
    expect outcome([refuse("P", degree)], "S", "P")
      == ["ineligible", "Ruling: refused for this major"]
    expect outcome([grant("P", degree)], "S", "P") == ["eligible", "Ruling: granted for this major"]
  })
}

test "beside an exclusion, a degree that loses a branch goes to the employer" with scenarios {
  with_example(() => {
    expect run_pairing("2020/080910T", any_major_but("1998", "070702")).findings() == [
      "needs the employer's ruling",
      "2012/0809 计算机类 has no row in the mapping that leads to 1998",
    ]

    list = any_major_but("2020", "080903")
    expect run_pairing("1998/080613W", list).findings()
      == ["ineligible", "2020/080903 网络工程 is excluded"]
    write_file("c", example_catalog.replace(`{"from": ["080613W"], "to": ["080903"]},`, ""))
    expect run_pairing("1998/080613W", list) == Report {
      verdict: "needs the employer's ruling",
      branches: [["1998/080613W 网络工程 has no row in the mapping that leads to 2012"]],
    }
  })
}

test "a degree that's clear of the exclusions shows its chain" with scenarios {
  branch: List<Text> = [
    "1998/080619W 计算机软件 was merged into 2012/080902 软件工程",
    "2012/080902 软件工程 is unchanged in 2020/080902 软件工程",
    "2020/080902 软件工程 is accepted, as it isn't excluded",
  ]
  with_example(() => {
    expect run_pairing("1998/080619W", any_major_but("2020", "080903"))
      == Report { verdict: "eligible", branches: [branch] }
  })
}

test "any major will do if exclude is empty or left out" with scenarios {
  label = each("1998/080619W 计算机软件", "2020/80903", "2024/080903", "foreign/CS")
  with_example(() => {
    expect run_pairing(label.cut(' ').0, any_major_but("2020", ""))
      == Report { verdict: "eligible", branches: [["{label} is accepted, as any major will do"]] }
    for fields in [`"any_major": true`, `"any_major": true, "exclude": []`] {
      write_open_postings(fields, edition: "2020")
      expect run_command("c p s --posting P4").stdout.lines()[2..]
        == ["  bachelor {label}: eligible", "    - {label} is accepted, as any major will do"]
    }
  })
}

// The mapping straight from 1998 to 2020 names only one of the majors that were merged into 080902.
fn with_direct_mapping(scene: fn()) {
  rows = ["080611W > 080902", "0806 > 0809", "080901 > 081201", "070702 > 070503"]
  var source = json.decode<CatalogSource>(example_catalog)
  source.mappings.push(mapping("1998", "2020", rows))
  with_example(() => {
    write_file("c", json.encode_deep(source))
    scene()
  })
}

test "a direct mapping doesn't hide a merger" with scenarios {
  direct: List<Text> = [
    "2020/080902 软件工程 was renamed or renumbered from 1998/080611W 软件工程",
    "1998/080611W 软件工程 is accepted through the category 1998/0806 电气信息类",
  ]
  longer: List<Text> = [
    "2020/080902 软件工程 is unchanged in 2012/080902 软件工程",
    "2012/080902 软件工程 was merged from 1998/080619W 计算机软件",
    "1998/080619W 计算机软件 is excluded",
  ]
  with_direct_mapping(() => {
    expect run_pairing("2020/080902", accepting("1998", "0806", exclude: "080619W"))
      == Report { verdict: "needs the employer's ruling", branches: [direct, longer] }
    for (accept, expected) in [
      ("080619W", Verdict.needs_ruling),
      ("0806", :eligible),
      ("07", :ineligible),
    ] {
      expect run_pairing("2020/080902", accepting("1998", accept))
          is Report { verdict, branches: [first, second], rulings: [] }
        and verdict == expected.words
        and first[..1] == direct[..1]
        and second[..2] == longer[..2]
    }
  })
}

test "a direct row stands alone going forward, or if the longer route agrees" with scenarios {
  (degree, list) =
    each(("1998/070702", accepting("2020", "070503")), ("2020/081201", accepting("1998", "080901")))
  with_direct_mapping(() => {
    expect run_pairing(degree, list)
      is Report { verdict: "eligible", branches: [[_, _]], rulings: [] }
  })
}

// Returns the subjects that the branches end at, sorted.
fn ends(report: Report) -> Text {
  report.branches.map(lines => copy lines[lines.size - 1].cut(' ').0).sorted().join(" ")
}

test "a category is traced back to its members' origins too" with scenarios {
  with_example(() => {
    write_file("c", example_catalog.replace(`05"], "to": ["080901"]`, `05"], "to": ["0809"]`))
    for (degree, list, verdict) in [
      ("2012/0809", accepting("1998", "08", exclude: "080613W"), Verdict.needs_ruling),
      ("2012/0809", accepting("1998", "080611W"), Verdict.needs_ruling),
      ("2012/0809", accepting("1998", "0806"), Verdict.eligible),
      ("2020/080910T", accepting("1998", "080605"), Verdict.needs_ruling),
    ] {
      report = run_pairing(degree, list)
      expect report.verdict == verdict.words
      expect ends(report) == "1998/080605 1998/080611W 1998/080613W 1998/080619W"
    }
  })
}

test "a major that moved into a category is one of its origins" with scenarios {
  origins = "2012/0809 2012/080901 2012/080902 2012/080903"
  branch: List<Text> = [
    "2020/0809 计算机类 includes 2020/080910T 数据科学与大数据技术",
    "2020/080910T 数据科学与大数据技术 was renamed or renumbered from 2012/081201 测绘工程",
    "2012/081201 测绘工程 is excluded",
  ]
  link = `{"from":{"edition":"2020","level":"bachelor","code":"0809"},`
    + `"member":{"edition":"2020","level":"bachelor","code":"080910T"},`
    + `"relation":"renamed_from","to":{"edition":"2012","level":"bachelor","code":"081201"}}`
  with_example(() => {
    for (degree, expected) in [("2020/0809", origins), ("2020/080910T", "2012/0809")] {
      unmoved = run_pairing(degree, accepting("2012", "0809"))
      expect unmoved.verdict == "eligible" and ends(unmoved) == expected
    }

    write_file(
      "c",
      example_catalog.replace(`1201"], "to": ["081201"]`, `1201"], "to": ["080910T"]`),
    )
    report = run_pairing("2020/0809", accepting("2012", "08", exclude: "081201"))
    expect report.verdict == "needs the employer's ruling"
    expect ends(report) == "{origins} 2012/081201"
    expect report.branches.last() == branch
    expect run_command("c p s --json").stdout.contains(link)
  })
}
