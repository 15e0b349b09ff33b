// The branches that the command prints for a degree, and the verdict that they give.
import json
import server/scenarios { CommandResult, run_command, write_file }
import ../catalog { CatalogSource }
import ../main { Report, run_pairing, with_example }
import ../majors { MajorsSource }
import ../samples { accepting, example_catalog, example_students, mapping }
import ../verdicts { Verdict }

// Four editions for three levels, in the last of which the major a is divided in three.
const long_catalog = """
  \{"editions": [
    \{"edition": "1", "levels": LEVELS, "subjects": [\{"code": "a", "name": "A"}]},
    \{"edition": "2", "levels": LEVELS, "subjects": [\{"code": "a", "name": "A"}]},
    \{"edition": "3", "levels": LEVELS, "subjects": [\{"code": "a", "name": "A"}]},
    \{"edition": "4", "levels": LEVELS, "subjects": [
      \{"code": "x", "name": "X"}, \{"code": "y", "name": "Y"}, \{"code": "z", "name": "Z"}]}],
  "mappings": [
    \{"from": "1", "to": "2", "levels": LEVELS, "rows": [\{"from": ["a"], "to": ["a"]}]},
    \{"from": "2", "to": "3", "levels": LEVELS, "rows": [\{"from": ["a"], "to": ["a"]}]},
    \{"from": "3", "to": "4", "levels": LEVELS, "rows": [\{"from": ["a"], "to": ["x", "y", "z"]}]}]}
  """

// The mapping straight from 1998 to 2020 names only one of the majors that were merged into 080902.
fn with_direct_mapping(scene: fn()) {
  rows = ["080611W > 080902", "0806 > 0809", "080901 > 081201", "070702 > 070503"]
  var source = json.decode<CatalogSource>(example_catalog)
  source.mappings.push(mapping("1998", "2020", rows))
  with_example(() => {
    write_file("c", json.encode_deep(source))
    scene()
  })
}

// Returns the subjects that the branches end at, sorted.
fn ends(report: Report) -> Text {
  report.branches.map(lines => copy lines[lines.size - 1].cut(' ').0).sorted().join(" ")
}

test "a decision is one line of JSON" with scenarios {
  from = `{"edition":"1998","level":"bachelor","code":"080901"}`
  to = `{"edition":"2012","level":"bachelor","code":"081201"}`
  stdout = `{"student":"S3","posting":"P2","rule":"highest_degree",`
    + `"decision":{"verdict":"eligible","levels":[{"level":"bachelor","verdict":"eligible",`
    + `"degrees":[{"degree":`
    + from
    + `,"verdict":"eligible","branches":[`
    + `{"chain":[{"from":`
    + from
    + `,"relation":"renamed_to","to":`
    + to
    + `}],`
    + `"end":`
    + to
    + `,"finding":{"arrived":{"accepted":`
    + to
    + `}}}]}]}],"ignored":[]}}`
    + "\n"
  with_example(() => {
    expect run_command("c p s --student S3 --posting P2 --json") == CommandResult { stdout }
  })
}

test "every degree, list, branch and link gets from the files to the report" with scenarios {
  with_example(() => {
    write_file("c", long_catalog.replace("LEVELS", `["bachelor", "master", "doctor"]`))
    write_file(
      "p",
      """
        [\{"id": "P", "title": "研究员", "rule": "every_level", "majors": [
          \{"level": "bachelor", "edition": "3", "accept": ["a"]},
          \{"level": "master", "edition": "1", "accept": ["a"]},
          \{"level": "doctor", "edition": "4", "accept": ["x", "y"]}]}]
        """,
    )
    write_file(
      "s",
      """
        [\{"id": "S", "name": "赵磊", "degrees": [
          \{"level": "bachelor", "edition": "3", "code": "a"},
          \{"level": "master", "edition": "4", "code": "z"},
          \{"level": "doctor", "edition": "3", "code": "a"}]}]
        """,
    )
    stdout = """
      S 赵磊 for P 研究员: needs the employer's ruling
        Rule: a degree must match at every listed level
        bachelor 3/a A: eligible
          - 3/a A is accepted
        master 4/z Z: eligible
          - 4/z Z was divided from 3/a A
            3/a A is unchanged in 2/a A
            2/a A is unchanged in 1/a A
            1/a A is accepted
        doctor 3/a A: needs the employer's ruling
          - 3/a A was divided into 4/x X
            4/x X is accepted
          - 3/a A was divided into 4/y Y
            4/y Y is accepted
          - 3/a A was divided into 4/z Z
            4/z Z isn't listed
      """
    expect run_command("c p s") == CommandResult { stdout: "{stdout}\n" }
  })
}

test "a major that's accepted inside an excluded category needs a ruling" with scenarios {
  branch: List<Text> = [
    "1998/080619W 计算机软件 was merged into 2012/080902 软件工程",
    "2012/080902 软件工程 is unchanged in 2020/080902 软件工程",
    "2020/080902 软件工程 is accepted as 2020/080902 软件工程, but excluded as 2020/0809 计算机类",
  ]
  with_example(() => {
    expect run_pairing("1998/080619W", accepting("2020", "080902", exclude: "0809"))
      == Report { verdict: "needs the employer's ruling", branches: [branch] }
  })
}

test "an excluded category is ineligible, even if its member is accepted" with scenarios {
  list = MajorsSource { ..accepting("2011", "081201", exclude: "0812"), level: :master }
  with_example(() => {
    expect run_pairing("master:2022/0812", list).findings()
      == ["ineligible", "2011/0812 计算机科学与技术 is excluded"]
  })
}

test "a degree with no route needs a ruling, though its number is accepted" with scenarios {
  var source = json.decode<CatalogSource>(example_catalog)
  source.mappings.retain(each => each.from != "1998")
  with_example(() => {
    write_file("c", json.encode_deep(source))
    expect run_pairing("1998/080901", accepting("2020", "0809")) == Report {
      verdict: "needs the employer's ruling",
      branches: [["1998/080901 测绘工程 can't be followed, as no mappings lead to 2020"]],
    }
  })
}

test "a code whose suffix is missing or in lower case isn't in the catalog" with scenarios {
  degree = each("2020/080910", "2020/080910t")
  with_example(() => {
    expect run_pairing(degree, accepting("2020", "0809")) == Report {
      verdict: "needs the employer's ruling",
      branches: [["{degree} isn't in the catalog"]],
    }
  })
}

test "a longer route's branch comes after the shortest's, in text and in JSON" with scenarios {
  shortcut = `{"from": "1998", "to": "2020", "levels": ["bachelor"], `
    + `"rows": [{"from": ["0806"], "to": ["080901"]}]},`
  with_example(() => {
    write_file("c", example_catalog.replace(`"mappings": [`, `"mappings": [` + shortcut))
    write_file("s", example_students.replace("080619W", "080613W"))
    stdout = """
      S1 王芳 for P1 软件开发: needs the employer's ruling
        Rule: any one degree may match
        bachelor 1998/080613W 网络工程: needs the employer's ruling
          - 1998/080613W 网络工程 has no row of its own, so follows its category 1998/0806 电气信息类
            1998/0806 电气信息类 was renamed or renumbered to 2020/080901 计算机科学与技术
            2020/080901 计算机科学与技术 is accepted through the category 2020/0809 计算机类
          - 1998/080613W 网络工程 was renamed or renumbered to 2012/080903 网络工程
            2012/080903 网络工程 is unchanged in 2020/080903 网络工程
            2020/080903 网络工程 is excluded
      """
    expect run_command("c p s --student S1 --posting P1") == CommandResult { stdout: "{stdout}\n" }
    line = run_command("c p s --student S1 --posting P1 --json").stdout
    expect line.split_text(`"finding":{"arrived":`).list() is [_, first, second]
      and first.starts_with(`{"accepted":`)
      and second.starts_with(`{"excluded":`)
  })
}

test "a direct mapping doesn't hide a merger" with scenarios {
  direct: List<Text> = [
    "2020/080902 软件工程 was renamed or renumbered from 1998/080611W 软件工程",
    "1998/080611W 软件工程 is accepted through the category 1998/0806 电气信息类",
  ]
  longer: List<Text> = [
    "2020/080902 软件工程 is unchanged in 2012/080902 软件工程",
    "2012/080902 软件工程 was merged from 1998/080619W 计算机软件",
    "1998/080619W 计算机软件 is excluded",
  ]
  with_direct_mapping(() => {
    expect run_pairing("2020/080902", accepting("1998", "0806", exclude: "080619W"))
      == Report { verdict: "needs the employer's ruling", branches: [direct, longer] }
    for (accept, expected) in [
      ("080619W", Verdict.needs_ruling),
      ("0806", :eligible),
      ("07", :ineligible),
    ] {
      expect run_pairing("2020/080902", accepting("1998", accept))
          is Report { verdict, branches: [first, second], rulings: [] }
        and verdict == expected.words
        and first[..1] == direct[..1]
        and second[..2] == longer[..2]
    }
  })
}

test "a direct row stands alone going forward, or if the longer route agrees" with scenarios {
  (degree, list) =
    each(("1998/070702", accepting("2020", "070503")), ("2020/081201", accepting("1998", "080901")))
  with_direct_mapping(() => {
    expect run_pairing(degree, list)
      is Report { verdict: "eligible", branches: [[_, _]], rulings: [] }
  })
}

test "a category is traced back to its members' origins too" with scenarios {
  with_example(() => {
    write_file("c", example_catalog.replace(`05"], "to": ["080901"]`, `05"], "to": ["0809"]`))
    for (degree, list, verdict) in [
      ("2012/0809", accepting("1998", "08", exclude: "080613W"), Verdict.needs_ruling),
      ("2012/0809", accepting("1998", "080611W"), Verdict.needs_ruling),
      ("2012/0809", accepting("1998", "0806"), Verdict.eligible),
      ("2020/080910T", accepting("1998", "080605"), Verdict.needs_ruling),
    ] {
      report = run_pairing(degree, list)
      expect report.verdict == verdict.words
      expect ends(report) == "1998/080605 1998/080611W 1998/080613W 1998/080619W"
    }
  })
}

test "a category that's lost on the way back needs a ruling, though its members arrive"
    with scenarios {
  accepted = "is accepted through the category 1998/0806 电气信息类"
  with_example(() => {
    report = run_pairing("2020/0809", accepting("1998", "0806"))
    expect report.findings() == [
      "needs the employer's ruling",
      "1998/080605 计算机科学与技术 {accepted}",
      "1998/080611W 软件工程 {accepted}",
      "1998/080619W 计算机软件 {accepted}",
      "1998/080613W 网络工程 {accepted}",
      "2012/0809 计算机类 has no row in the mapping that leads to 1998",
    ]
    expect report.branches[..4].all(lines => lines[0].starts_with("2020/0809 计算机类 includes "))
  })
}

test "a major that moved into a category is one of its origins" with scenarios {
  origins = "2012/0809 2012/080901 2012/080902 2012/080903"
  branch: List<Text> = [
    "2020/0809 计算机类 includes 2020/080910T 数据科学与大数据技术",
    "2020/080910T 数据科学与大数据技术 was renamed or renumbered from 2012/081201 测绘工程",
    "2012/081201 测绘工程 is excluded",
  ]
  link = `{"from":{"edition":"2020","level":"bachelor","code":"0809"},`
    + `"member":{"edition":"2020","level":"bachelor","code":"080910T"},`
    + `"relation":"renamed_from","to":{"edition":"2012","level":"bachelor","code":"081201"}}`
  with_example(() => {
    for (degree, expected) in [("2020/0809", origins), ("2020/080910T", "2012/0809")] {
      unmoved = run_pairing(degree, accepting("2012", "0809"))
      expect unmoved.verdict == "eligible" and ends(unmoved) == expected
    }

    write_file(
      "c",
      example_catalog.replace(`1201"], "to": ["081201"]`, `1201"], "to": ["080910T"]`),
    )
    report = run_pairing("2020/0809", accepting("2012", "08", exclude: "081201"))
    expect report.verdict == "needs the employer's ruling"
    expect ends(report) == "{origins} 2012/081201"
    expect report.branches.last() == branch
    expect run_command("c p s --json").stdout.contains(link)
  })
}
