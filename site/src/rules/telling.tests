import ./diagram { invent }
import ./drawing { Drawing }
import ./transcript { copy_of }

fn verdict_with(strays: Int) -> Verdict {
  Verdict(Drawing(invent(:imp, 1)), Drawing(copy_of(:imp, extras: strays)))
}

test "the notes are told one at a time, and the grade comes after the last" {
  (strays, grade) = each((0, Grade.distinction), (1, Grade.pass), (3, Grade.resit))
  var telling = Telling(verdict_with(strays))
  for told in 0..=strays {
    expect telling.notes().size == told and telling.grade() is none
    telling.tell_more()
  }

  for finished in [telling, Telling.all_at_once(verdict_with(strays))] {
    expect finished.notes().size == strays and finished.grade() == grade
  }
}
