// The lemmas behind the guarantees about questions.
part of ruling_guarantees

spec fn keeps(
  posting: Posting,
  student: Student,
  before: Rulings,
  after: Rulings,
  degree: Subject,
) -> Bool {
  if before.find(posting.id, degree, student.id) is some(ruling) {
    after.find(posting.id, degree, student.id) == ruling
  }
}

proof fn answers_settle_a_pairing(
  catalog: Catalog,
  posting: Posting,
  student: Student,
  before: Rulings,
  after: Rulings,
) {
  require every degree: Subject { keeps(posting, student, before, after, degree) }
  require every degree in student.degrees {
    if waits(catalog, posting, student, before, degree) {
      after.find(posting.id, degree, student.id) is not none
    }
  }

  claim if qualifies(catalog, posting, student.degrees, after, student.id, :granted) {
    qualifies(catalog, posting, student.degrees, after, student.id, :refused)
  }

  prove every list in posting.lists {
    if meets(catalog, posting, list, student.degrees, before, student.id, :refused) {
      meets(catalog, posting, list, student.degrees, after, student.id, :refused)
    }
  } by {
    answers_only_narrow(catalog, posting, student, before, after, list)
  }

  prove every list in posting.lists {
    if meets(catalog, posting, list, student.degrees, after, student.id, :granted) {
      meets(catalog, posting, list, student.degrees, before, student.id, :granted)
    }
  } by {
    answers_only_narrow(catalog, posting, student, before, after, list)
  }

  if qualifies(catalog, posting, student.degrees, before, student.id, :granted)
      and not qualifies(catalog, posting, student.degrees, before, student.id, :refused) {
    prove every list in posting.lists {
      if meets(catalog, posting, list, student.degrees, after, student.id, :granted) {
        meets(catalog, posting, list, student.degrees, after, student.id, :refused)
      }
    }
  }
}

// A level that's met stays met, and one that can't be met stays so.
proof fn answers_only_narrow(
  catalog: Catalog,
  posting: Posting,
  student: Student,
  before: Rulings,
  after: Rulings,
  list: Majors,
) {
  require every degree: Subject { keeps(posting, student, before, after, degree) }

  claim if meets(catalog, posting, list, student.degrees, before, student.id, :refused) {
    meets(catalog, posting, list, student.degrees, after, student.id, :refused)
  }

  claim if meets(catalog, posting, list, student.degrees, after, student.id, :granted) {
    meets(catalog, posting, list, student.degrees, before, student.id, :granted)
  }

  prove every degree in student.degrees {
    not (is_accepted(catalog, list, degree) and is_rejected(catalog, list, degree))
  } by {
    never_both_accepted_and_rejected(catalog, list, degree)
  }
}

proof fn a_grant_can_decide(
  catalog: Catalog,
  posting: Posting,
  student: Student,
  before: Rulings,
  after: Rulings,
  asked: Subject,
) {
  require waits(catalog, posting, student, before, asked)
  require hinges_on(catalog, posting, student, before, after, asked, :granted)

  claim qualifies(catalog, posting, student.degrees, after, student.id, :refused)

  prove every list in posting.lists {
    if list.level == asked.level {
      meets(catalog, posting, list, student.degrees, after, student.id, :refused)
    }
  }

  if posting.rule == :every_level {
    prove every list in posting.lists {
      if list.level != asked.level
          and meets(catalog, posting, list, student.degrees, before, student.id, :refused) {
        meets(catalog, posting, list, student.degrees, after, student.id, :refused)
      }
    }

    prove every list in posting.lists {
      if list.level != asked.level
          and not meets(catalog, posting, list, student.degrees, before, student.id, :refused) {
        meets(catalog, posting, list, student.degrees, after, student.id, :refused)
      }
    }
  }
}

proof fn a_refusal_can_decide(
  catalog: Catalog,
  posting: Posting,
  student: Student,
  before: Rulings,
  after: Rulings,
  asked: Subject,
) {
  require waits(catalog, posting, student, before, asked)
  require hinges_on(catalog, posting, student, before, after, asked, :refused)

  claim not qualifies(catalog, posting, student.degrees, after, student.id, :granted)

  prove every list in posting.lists {
    if posting.rule != :every_level or list.level == asked.level {
      not meets(catalog, posting, list, student.degrees, after, student.id, :granted)
    }
  }
}
