// How a subject is identified. A code means nothing by itself, since numbers are reused.
import json { Json }

pub table Level | rank: Int {
  associate     | 1
  bachelor      | 2
  master        | 3
  doctor        | 4
}

// `highest_degree` goes by this order.
claim Level.associate.rank < Level.bachelor.rank < Level.master.rank < Level.doctor.rank

pub Level is Json

// A major, or a category of majors, in one edition of the catalog for one degree level.
pub data Subject { edition: Text, level: Level, code: Text }

pub Subject is Json

pub Subject is Shown {
  fn text(self) -> Text { "{@level.name} {@edition}/{@code}" }
}
