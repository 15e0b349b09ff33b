// The command with --rulings.
import json
import server/scenarios { CommandResult, run_command, write_file }
import ../main {
  outcome, refusal, run_with_rulings, verdict_lines, with_example, with_ten_students,
}
import ../postings { PostingSource }
import ../rulings { Ruling }
import ../samples { accepting, example_postings, grant, refuse }

test "a granted degree is eligible, and its ruling follows its branches" with scenarios {
  with_ten_students(() => {
    write_file(
      "r",
      `[{"posting": "P2", "degree": {"edition": "1998", "level": "bachelor", "code": "070702"}, `
        + `"answer": "granted", "note": "电话确认"}]`,
    )
    stdout = """
      S2 李强 for P2 国土空间规划: eligible
        Rule: the highest degree must match
        bachelor 1998/070702 资源环境与城乡规划管理: eligible
          - 1998/070702 资源环境与城乡规划管理 was divided into 2012/070502 自然地理与资源环境
            2012/070502 自然地理与资源环境 isn't listed
          - 1998/070702 资源环境与城乡规划管理 was divided into 2012/070503 人文地理与城乡规划
            2012/070503 人文地理与城乡规划 is accepted
          Ruling: granted for this major (电话确认)
      """
    expect run_command("c p s --rulings r --student S2 --posting P2")
      == CommandResult { stdout: "{stdout}\n" }
    expect verdict_lines("c p s --rulings r --student S6 --posting P2")
      == ["S6 赵磊 for P2 国土空间规划: eligible"]

    // Only the verdicts change in the JSON, and the degree gains its ruling.
    ruling = `"ruling":{"answer":"granted","applied":true,"note":"电话确认"}`
    before = run_command("c p s --student S2 --posting P2 --json").stdout
    expect run_command("c p s --rulings r --student S2 --posting P2 --json").stdout
      == before
        .replace("needs_ruling", "eligible")
        .replace(`}]}],"ignored"`, "," + ruling + `}]}],"ignored"`)
  })
}

test "a student's own ruling is applied and shown in place of the major's" with scenarios {
  (major, own) =
    (refuse("P2", "1998/070702"), Ruling { ..grant("P2", "1998/070702"), student: "S6" })
  rulings: List<Ruling> = each([major, own], [own, major])
  with_ten_students(() => {
    expect outcome(rulings, "S2", "P2") == ["ineligible", "Ruling: refused for this major"]
    expect outcome(rulings, "S6", "P2") == ["eligible", "Ruling: granted for this student"]
    expect outcome(rulings, "S7", "P2") == ["eligible", "Ruling: refused for this major"]
    expect run_with_rulings(rulings, "--student S7 --posting P2").stdout
      .contains("  bachelor 1998/070702 资源环境与城乡规划管理: ineligible\n")
    expect run_with_rulings(rulings, "--student S6 --posting P2 --json").stdout
      .contains(`"ruling":{"answer":"granted","applied":true,"student":"S6"}`)
  })
}

test "a ruling on a degree that didn't need one is shown as not applied" with scenarios {
  rulings: List<Ruling> = [grant("P1", "2012/080903"), refuse("P1", "1998/080619W")]
  with_ten_students(() => {
    expect outcome(rulings, "S4", "P1")
      == ["ineligible", "Ruling not applied: granted for this major"]
    expect outcome(rulings, "S1", "P1")
      == ["eligible", "Ruling not applied: refused for this major"]
    expect run_with_rulings(rulings, "--student S4 --posting P1 --json").stdout
      .contains(`"ruling":{"answer":"granted","applied":false}`)
    expect run_with_rulings(rulings, "--student S1 --posting P1 --json").stdout
      .contains(`"ruling":{"answer":"refused","applied":false}`)
  })
}

test "a ruling is for one posting and one level" with scenarios {
  rulings: List<Ruling> = [grant("P1", "foreign/CS"), grant("P3", "foreign/CS")]
  with_ten_students(() => {
    expect outcome(rulings, "S8", "P1")[0] == "eligible"
    expect outcome(rulings, "S8", "P2") == ["needs the employer's ruling"]
    expect outcome(rulings, "S8", "P3")[0] == "ineligible"
    expect outcome(rulings, "S10", "P3")[0] == "needs the employer's ruling"
    expect outcome(rulings + [grant("P3", "master:foreign/CS")], "S10", "P3")[0] == "eligible"
    expect outcome(rulings + [refuse("P3", "master:foreign/CS")], "S10", "P3")[0] == "ineligible"
  })
}

test "only a ruling on the degree itself settles it, even with a branch excluded" with scenarios {
  posting = PostingSource {
    id: "P4",
    title: "地理",
    rule: :any_degree,
    majors: [accepting("2012", "0705", exclude: "070502")],
  }

  with_ten_students(() => {
    write_file("p", json.encode(json.decode<List<PostingSource>>(example_postings) + [posting]))
    expect outcome([], "S2", "P4") == ["needs the employer's ruling"]
    expect outcome([grant("P4", "1998/0707"), grant("P4", "2012/070503")], "S2", "P4")
      == ["needs the employer's ruling"]

    rulings: List<Ruling> = [grant("P4", "1998/070702")]
    expect outcome(rulings, "S2", "P4") == ["eligible", "Ruling: granted for this major"]
    expect run_with_rulings(rulings, "--student S2 --posting P4").stdout.lines()[4]
      == "      2012/070502 自然地理与资源环境 is excluded"
  })
}

test "a mistake in the rulings stops the run, whichever pairing is chosen" with scenarios {
  first = Ruling { ..grant("P2", "1998/070702"), note: "电话确认" }
  with_ten_students(() => {
    for (second, message) in [
      (first, "an earlier entry is for the same posting, degree and student, if any"),
      (Ruling { ..first, posting: "P9" }, "no posting has the id P9"),
      (Ruling { ..first, student: "S99" }, "no student has the id S99"),
      (grant("P1", "master:foreign/CS"), "posting P1 lists no master majors"),
      (Ruling { ..first, student: "S1" }, "student S1 doesn't hold bachelor 1998/070702"),
    ] {
      expect run_with_rulings([first, second], "--student S1 --posting P1")
        == refusal("r: entry 2: {message}")
    }

    // An entry about another student and posting is no mistake.
    expect outcome([Ruling { ..first, student: "S2" }], "S1", "P1") == ["eligible"]

    expect run_with_rulings([first], "--rulings r")
        is CommandResult { exit_code: 2, stdout: "", stderr }
      and stderr.starts_with("eligibility: --rulings")
    expect run_command("c p s --rulings x") == refusal("x: no such file or folder")
    write_file("r", json.encode([first]).replace(each("granted", "note"), "maybe"))
    expect run_command("c p s --rulings r")
        is CommandResult { exit_code: 2, stdout: "", stderr: message }
      and message.starts_with("eligibility: r: ")
  })
}

test "a note can't forge a verdict's line" with scenarios {
  forged = Ruling { ..refuse("P2", "1998/070702"), note: "x\nS2: eligible" }
  with_example(() => {
    expect outcome([forged], "S2", "P2")
      == ["ineligible", "Ruling: refused for this major (x\u{fffd}S2: eligible)"]
  })
}
