// The command, for lists that take any major, with exclusions or without.
import server/scenarios { CommandResult, run_command, write_file }
import ../main {
  Report, add_students, outcome, refusal, run_pairing, run_with_rulings, verdict_lines,
  with_example,
}
import ../rulings { Ruling }
import ../samples { any_major_but, example_catalog, grant, open_list, refuse }
import ../verdicts { Verdict }

const any_major_postings = """
  [\{"id": "P4", "title": "综合管理", "rule": "any_degree", "majors": [
    \{"level": "bachelor", "edition": "EDITION", FIELDS}]},
  \{"id": "P5", "title": "基层服务", "rule": "highest_degree", "majors": [
    \{"level": "bachelor", "edition": "1998", "any_major": true}]},
  \{"id": "P6", "title": "数据管理", "rule": "every_level", "majors": [
    \{"level": "bachelor", "edition": "1998", "any_major": true},
    \{"level": "master", "edition": "2022", "accept": ["0812"]}]},
  \{"id": "P7", "title": "窗口服务", "rule": "any_degree", "majors": [
    \{"level": "associate", "edition": "2021", "any_major": true}]}]
  """

// Writes the postings above, with these fields and this edition in P4's list.
fn write_postings(fields: Str, edition: Str = "1998") {
  write_file("p", any_major_postings.replace("FIELDS", fields).replace("EDITION", edition))
}

fn with_any_major_postings(scene: fn()) {
  with_example(() => {
    add_students("S8 S11 S12 S13")
    write_postings(`"any_major": true`)
    scene()
  })
}

// Returns the ids of the students who have this verdict for the posting.
fn students_with(verdict: Verdict, posting: Str) -> Text {
  verdict_lines("c p s --posting {posting}")
    .filter(line => line.ends_with(": {verdict.words}"))
    .map(line => copy line.cut(' ').0)
    .join(" ")
}

test "a degree has one branch if any major will do, in text and in JSON" with scenarios {
  fields = each(`"any_major": true`, `"any_major": true, "accept": []`)
  stdout = """
    S2 李强 for P4 综合管理: eligible
      Rule: any one degree may match
      bachelor 1998/070702 资源环境与城乡规划管理: eligible
        - 1998/070702 资源环境与城乡规划管理 is accepted, as any major will do
    """
  line = `{"student":"S8","posting":"P4","rule":"any_degree","decision":{"verdict":"eligible",`
    + `"levels":[{"level":"bachelor","verdict":"eligible","degrees":[{"degree":DEGREE,`
    + `"verdict":"eligible","branches":[{"chain":[],"end":DEGREE,"finding":"any_major"}]}]}],`
    + `"ignored":[]}}`
  with_any_major_postings(() => {
    write_postings(fields)
    expect run_command("c p s --student S2 --posting P4") == CommandResult { stdout: "{stdout}\n" }
    expect run_command("c p s --student S8 --posting P4").stdout.lines()[3..]
      == ["    - foreign/CS is accepted, as any major will do"]
    expect run_command("c p s --student S8 --posting P4 --json").stdout
      == line.replace("DEGREE", `{"edition":"foreign","level":"bachelor","code":"CS"}`) + "\n"
  })
}

test "the posting's rule picks and combines the degrees for an any_major list" with scenarios {
  with_any_major_postings(() => {
    for (posting, eligible, in_doubt, ineligible) in [
      ("P4", "S1 S2 S3 S4 S5 S8 S11", "", "S12 S13"),
      ("P5", "S1 S2 S3 S4 S8", "", "S5 S11 S12 S13"),
      ("P6", "S5", "S11", "S1 S2 S3 S4 S8 S12 S13"),
      ("P7", "S13", "", "S1 S2 S3 S4 S5 S8 S11 S12"),
    ] {
      expect students_with(:eligible, posting) == eligible
      expect students_with(:needs_ruling, posting) == in_doubt
      expect students_with(:ineligible, posting) == ineligible
    }
  })
}

test "nobody waits on a degree if any major will do, and its ruling isn't applied" with scenarios {
  stdout = """
    P6 数据管理: master foreign/CS
      Waiting: S11 冯雪
        - foreign/CS isn't in the catalog
    """
  rulings: List<Ruling> = [refuse("P4", "foreign/CS"), grant("P6", "master:foreign/CS")]
  with_any_major_postings(() => {
    expect run_command("c p s --questions") == CommandResult { stdout: "{stdout}\n" }
    expect outcome(rulings, "S8", "P4")
      == ["eligible", "Ruling not applied: refused for this major"]
    expect outcome(rulings, "S11", "P6") == ["eligible", "Ruling: granted for this major"]
    expect run_with_rulings(rulings, "--questions") == CommandResult {}
  })
}

test "a mistake about any_major stops the run, whichever posting is chosen" with scenarios {
  with_any_major_postings(() => {
    for (fields, message) in [
      (
        `true, "accept": ["08"]`,
        "posting P4: its bachelor list has both any_major and codes to accept",
      ),
      (`true, "exclude": ["8"]`, "posting P4: bachelor 1998/8 isn't in the catalog"),
      ("false", "posting P4: it accepts no bachelor major"),
      (`"yes"`, `"[0].majors[0].any_major": must be true or false`),
      ("null", `"[0].majors[0].any_major": is null`),
      (`true, "accept": null`, `"[0].majors[0].accept": is null`),
    ] {
      write_postings(`"any_major": ` + fields)
      expect run_command("c p s") == refusal("p: {message}")
      expect run_command("c p s --posting P5") == refusal("p: {message}")
    }
  })
}

test "an any_major that's false is the same as none" with scenarios {
  with_any_major_postings(() => {
    write_postings(`"accept": ["08"]`)
    without = (run_command("c p s"), run_command("c p s --json"))
    write_postings(`"any_major": false, "accept": ["08"]`)
    expect (run_command("c p s"), run_command("c p s --json")) == without
    expect outcome([], "S1", "P4") == ["eligible"]
    expect outcome([], "S2", "P4") == ["ineligible"]
    expect outcome([], "S8", "P4") == ["needs the employer's ruling"]
  })
}

test "an exclusion beside any_major holds back all who aren't clear of it" with scenarios {
  stdout = """
    P4 综合管理: bachelor foreign/CS
      Waiting: S8 周杰, S11 冯雪
        - foreign/CS isn't in the catalog
    P4 综合管理: bachelor 1998/070702 资源环境与城乡规划管理
      Waiting: S2 李强
        - 1998/070702 资源环境与城乡规划管理 was divided into 2012/070502 自然地理与资源环境
          2012/070502 自然地理与资源环境 is excluded
        - 1998/070702 资源环境与城乡规划管理 was divided into 2012/070503 人文地理与城乡规划
          2012/070503 人文地理与城乡规划 is accepted, as it isn't excluded
    """
  with_any_major_postings(() => {
    write_postings(`"any_major": true, "exclude": ["070502", "081201"]`, edition: "2012")
    expect students_with(:eligible, "P4") == "S1 S4 S5"
    expect students_with(:ineligible, "P4") == "S3 S12 S13"
    expect run_command("c p s --questions --posting P4") == CommandResult { stdout: "{stdout}\n" }
    expect run_command("c p s --student S2 --posting P4 --json").stdout
      .contains(`"finding":{"arrived":"not_excluded"}`)
    expect outcome([grant("P4", "1998/070702")], "S2", "P4")
      == ["eligible", "Ruling: granted for this major"]
  })
}

test "beside an exclusion, a degree that isn't in the catalog goes to the employer" with scenarios {
  degree = each("2020/80903", "2024/080903", "foreign/CS")
  with_example(() => {
    expect run_pairing(degree, any_major_but("2020", "080903")) == Report {
      verdict: "needs the employer's ruling",
      branches: [["{degree} isn't in the catalog"]],
    }

    expect run_command("c p s --questions").stdout.lines()
      == ["P 岗位: bachelor {degree}", "  Waiting: S 学生", "    - {degree} isn't in the catalog"]
    expect outcome([refuse("P", degree)], "S", "P")
      == ["ineligible", "Ruling: refused for this major"]
    expect outcome([grant("P", degree)], "S", "P") == ["eligible", "Ruling: granted for this major"]
  })
}

test "beside an exclusion, a degree that loses a branch goes to the employer" with scenarios {
  with_example(() => {
    expect run_pairing("2020/080910T", any_major_but("1998", "070702")).findings() == [
      "needs the employer's ruling",
      "2012/0809 计算机类 has no row in the mapping that leads to 1998",
    ]

    list = any_major_but("2020", "080903")
    expect run_pairing("1998/080613W", list).findings()
      == ["ineligible", "2020/080903 网络工程 is excluded"]
    write_file("c", example_catalog.replace(`{"from": ["080613W"], "to": ["080903"]},`, ""))
    expect run_pairing("1998/080613W", list) == Report {
      verdict: "needs the employer's ruling",
      branches: [["1998/080613W 网络工程 has no row in the mapping that leads to 2012"]],
    }
  })
}

test "a degree that follows a category with an exclusion inside goes to the employer"
    with scenarios {
  branch: List<Text> = [
    "2020/080910T 数据科学与大数据技术 has no row of its own, so follows its category 2020/0809 计算机类",
    "2020/0809 计算机类 is unchanged in 2012/0809 计算机类",
    "2012/0809 计算机类 is accepted, but includes the excluded 2012/080903 网络工程",
  ]
  ruling = Ruling { ..grant("P", "2020/080910T"), student: "S", note: "成绩单" }
  with_example(() => {
    expect run_pairing("2020/080910T", any_major_but("2012", "080903"))
      == Report { verdict: "needs the employer's ruling", branches: [branch] }
    expect Report(run_with_rulings([ruling], "")) == Report {
      verdict: "eligible",
      branches: [branch],
      rulings: ["Ruling: granted for this student (成绩单)"],
    }
  })
}

test "an older list's exclusions apply to what a major came from" with scenarios {
  with_example(() => {
    list = any_major_but("1998", "0809")
    expect run_pairing("2020/080901", list).findings()
      == ["eligible", "1998/080605 计算机科学与技术 is accepted, as it isn't excluded"]
    expect run_pairing("2020/081201", list).findings()
      == ["ineligible", "1998/080901 测绘工程 is excluded through the category 1998/0809 测绘类"]
    expect run_pairing("2020/080902", any_major_but("1998", "080619W")).findings() == [
      "needs the employer's ruling",
      "1998/080611W 软件工程 is accepted, as it isn't excluded",
      "1998/080619W 计算机软件 is excluded",
    ]
  })
}

test "a degree that's clear of the exclusions shows its chain" with scenarios {
  branch: List<Text> = [
    "1998/080619W 计算机软件 was merged into 2012/080902 软件工程",
    "2012/080902 软件工程 is unchanged in 2020/080902 软件工程",
    "2020/080902 软件工程 is accepted, as it isn't excluded",
  ]
  with_example(() => {
    expect run_pairing("1998/080619W", any_major_but("2020", "080903"))
      == Report { verdict: "eligible", branches: [branch] }
  })
}

test "any major will do if exclude is empty or left out" with scenarios {
  label = each("1998/080619W 计算机软件", "2020/80903", "2024/080903", "foreign/CS")
  with_example(() => {
    expect run_pairing(label.cut(' ').0, open_list("2020"))
      == Report { verdict: "eligible", branches: [["{label} is accepted, as any major will do"]] }
    for fields in [`"any_major": true`, `"any_major": true, "exclude": []`] {
      write_postings(fields, edition: "2020")
      expect run_command("c p s --posting P4").stdout.lines()[2..]
        == ["  bachelor {label}: eligible", "    - {label} is accepted, as any major will do"]
    }
  })
}
