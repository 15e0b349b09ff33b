// The command with --questions.
import server/scenarios { CommandResult, run_command, write_file }
import ../main { run_with_rulings, verdict_lines, with_example, with_ten_students }
import ../rulings { Ruling }
import ../samples { example_students, grant }

test "each open question is listed once, with those who wait on it" with scenarios {
  stdout = """
    P1 软件开发: bachelor foreign/CS
      Waiting: S8 周杰, S9 郑华
        - foreign/CS isn't in the catalog
    P2 国土空间规划: bachelor 1998/070702 资源环境与城乡规划管理
      Waiting: S2 李强, S6 赵磊
        - 1998/070702 资源环境与城乡规划管理 was divided into 2012/070502 自然地理与资源环境
          2012/070502 自然地理与资源环境 isn't listed
        - 1998/070702 资源环境与城乡规划管理 was divided into 2012/070503 人文地理与城乡规划
          2012/070503 人文地理与城乡规划 is accepted
    P2 国土空间规划: bachelor foreign/CS
      Waiting: S8 周杰, S9 郑华
        - foreign/CS isn't in the catalog
    P3 信息技术教师: master foreign/CS
      Waiting: S10 吴婷
        - foreign/CS isn't in the catalog
    """
  with_ten_students(() => {
    expect run_command("c p s --questions") == CommandResult { stdout: "{stdout}\n" }
  })
}

test "a question is one line of JSON, without the students who have an answer" with scenarios {
  rulings: List<Ruling> = [Ruling { ..grant("P2", "1998/070702"), student: "S2" }]
  foreign = `{"edition":"foreign","level":"bachelor","code":"CS"}`
  with_ten_students(() => {
    printed = run_with_rulings(rulings, "--questions --posting P2 --json").stdout
    [first, second] = printed.lines() else panic("there are two questions")
    expect first
      == `{"posting":"P2","degree":`
        + foreign
        + `,"students":["S8","S9"],`
        + `"branches":[{"chain":[],"end":`
        + foreign
        + `,"finding":"not_in_catalog"}]}`

    (start, branches) = second.cut_text(`"branches":`)
    expect start
      == `{"posting":"P2","degree":{"edition":"1998","level":"bachelor","code":"070702"},`
        + `"students":["S6"],`
    expect branches is some(rest)
      and run_command("c p s --student S6 --posting P2 --json").stdout
        .contains(`"branches":` + rest)
  })
}

test "--student narrows the questions, and with none nothing is printed" with scenarios {
  rulings: List<Ruling> = [Ruling { ..grant("P2", "1998/070702"), student: "S2" }]
  with_ten_students(() => {
    expect run_with_rulings(rulings, "--questions --student S2") == CommandResult {}
    expect run_with_rulings(rulings, "--questions --student S2 --json") == CommandResult {}
    expect run_with_rulings(rulings, "--questions --student S9 --posting P1").stdout.lines() == [
      "P1 软件开发: bachelor foreign/CS",
      "  Waiting: S9 郑华",
      "    - foreign/CS isn't in the catalog",
    ]
  })
}

test "a name can't forge a question's line" with scenarios {
  with_example(() => {
    write_file("s", example_students.replace("李强", `李强\nP9 x: bachelor y`))
    expect verdict_lines("c p s --questions")
      == ["P2 国土空间规划: bachelor 1998/070702 资源环境与城乡规划管理"]
  })
}
