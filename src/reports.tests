import ./eligibility { decide }
import ./inputs { read_catalog, read_postings, read_students }
import ./postings { PostingSource }
import ./samples { bachelor, example_catalog, example_postings, example_students }

fn example_student(number: Int) -> Student { read_students(example_students)[number - 1] }

fn text_for(student: Student, posting_number: Int) -> Text {
  catalog = read_catalog(example_catalog)
  posting = read_postings(catalog, example_postings)[posting_number - 1]
  as_text(catalog.editions, student, posting, decide(catalog, posting, student.degrees))
}

test "each branch of a split is shown" {
  expect text_for(example_student(2), 2) == """
    S2 李强 for P2 国土空间规划: needs the employer's ruling
      Rule: the highest degree must match
      bachelor 1998/070702 资源环境与城乡规划管理: needs the employer's ruling
        - 1998/070702 资源环境与城乡规划管理 was divided into 2012/070502 自然地理与资源环境
          2012/070502 自然地理与资源环境 isn't listed
        - 1998/070702 资源环境与城乡规划管理 was divided into 2012/070503 人文地理与城乡规划
          2012/070503 人文地理与城乡规划 is accepted
    """
}

test "a step through a category is shown, and so is a degree that doesn't count" {
  expect text_for(example_student(5), 3).contains("""
        - 2011/081201 计算机系统结构 has no row of its own, so follows its category 2011/0812 计算机科学与技术
          2011/0812 计算机科学与技术 is unchanged in 2022/0812 计算机科学与技术
    """)
  expect text_for(example_student(5), 2).lines()[2..] == [
    "  bachelor: no degree counts at this level",
    "  bachelor 2020/080910T 数据科学与大数据技术: doesn't count for this posting",
    "  master 2011/081201 计算机系统结构: doesn't count for this posting",
  ]
}

test "each finding has its words" {
  editions = Editions([])
  (a, k) = (bachelor("1/a"), bachelor("1/K"))
  for (subject, finding, words) in [
    (a, Finding.arrived(:accepted(k)), "is accepted through the category 1/K"),
    (a, Finding.arrived(:excluded(a)), "is excluded"),
    (a, Finding.arrived(:excluded(k)), "is excluded through the category 1/K"),
    (a, Finding.arrived(:contradictory(a, k)), "is accepted as 1/a, but excluded as 1/K"),
    (k, Finding.arrived(:partly_accepted(a)), "is accepted only in part, such as 1/a"),
    (k, Finding.arrived(:partly_excluded(a)), "is accepted, but includes the excluded 1/a"),
    (a, Finding.no_row("2"), "has no row in the mapping that leads to 2"),
    (a, Finding.no_route("2"), "can't be followed, as no mappings lead to 2"),
    (a, Finding.not_in_catalog, "isn't in the catalog"),
  ] {
    expect finding_words(editions, subject, finding) == words
  }
}

test "a name or a code can't forge a verdict's line" {
  forged = "x\nS9 for P1: eligible"
  student = Student { id: "S1", name: forged, degrees: [bachelor("2012/{forged}")] }
  expect text_for(student, 1).lines().count(line => not line.starts_with(" ")) == 1
}

test "an id is read exactly if it leaves a verdict's line unindented" (rest: Text) {
  start = each("", " ", "\u{a0}", "\u{2003}", "\u{3000}", "\t", "\n", "S", "学 ")
  id = "{start}{rest}"
  student = Student { ..example_student(1), id }
  is_indented = text_for(student, 1).char_list()[0].is_space()

  posting = PostingSource { ..json.decode<List<PostingSource>>(example_postings)[0], id }
  (students, postings) = ("[{json.encode(student)}]", "[{json.encode(posting)}]")
  catalog = read_catalog(example_catalog)
  if is_indented {
    expect read_students(students) fails _
    expect read_postings(catalog, postings) fails _
  } else {
    expect read_students(students)[0].id == id
    expect read_postings(catalog, postings)[0].id == id
  }
}

test "each degree has its own verdict and its whole chain, which may go backward" {
  doctor = Subject { edition: "2022", level: :doctor, code: "0812" }
  master = Subject { ..doctor, level: :master }
  degrees: List<Subject> = [doctor, bachelor("2020/080902"), master, bachelor("2020/081201")]
  catalog = read_catalog(example_catalog)
  older = example_postings
    .replace(`"2012", "accept": ["0809"]`, `"1998", "accept": ["080611W"]`)
    .replace(`"2022"`, `"2011"`)
  posting = read_postings(catalog, older)[2]
  student = Student { id: "S6", name: "赵磊", degrees }
  expect as_text(catalog.editions, student, posting, decide(catalog, posting, student.degrees))
    == """
      S6 赵磊 for P3 信息技术教师: needs the employer's ruling
        Rule: a degree must match at every listed level
        bachelor 2020/080902 软件工程: needs the employer's ruling
          - 2020/080902 软件工程 is unchanged in 2012/080902 软件工程
            2012/080902 软件工程 was merged from 1998/080611W 软件工程
            1998/080611W 软件工程 is accepted
          - 2020/080902 软件工程 is unchanged in 2012/080902 软件工程
            2012/080902 软件工程 was merged from 1998/080619W 计算机软件
            1998/080619W 计算机软件 isn't listed
        bachelor 2020/081201 测绘工程: ineligible
          - 2020/081201 测绘工程 is unchanged in 2012/081201 测绘工程
            2012/081201 测绘工程 was renamed or renumbered from 1998/080901 测绘工程
            1998/080901 测绘工程 isn't listed
        master 2022/0812 计算机科学与技术: eligible
          - 2022/0812 计算机科学与技术 is unchanged in 2011/0812 计算机科学与技术
            2011/0812 计算机科学与技术 is accepted
        doctor 2022/0812 计算机科学与技术: doesn't count for this posting
      """
}

test "a step through a member's row names the member, in text and in JSON" {
  link = Link {
    from: bachelor("1/K"),
    row: :member(bachelor("1/a"), has_own_row: false),
    relation: :renamed_to,
    to: bachelor("2/x"),
  }

  expect link_lines(Editions([]), link)
    == ["1/K has no row of its own, and includes 1/a", "1/a was renamed or renumbered to 2/x"]
  expect link_lines(Editions([]), Link { ..link, row: :member(bachelor("1/a"), has_own_row: true) })
    == ["1/K includes 1/a", "1/a was renamed or renumbered to 2/x"]
  expect json.encode(link).contains(`"member":{"edition":"1","level":"bachelor","code":"a"}`)
}
