import ./diagram { invent }
import ./drawing { Drawing }
import ./transcript { copy_of }

fn verdict_with(extras: Int) -> Verdict {
  Verdict(Drawing(invent(:imp, 1)), Drawing(copy_of(:imp, extras: extras)))
}

test "the notes are told one at a time, and the grade comes after the last" {
  (extras, grade) = each((0, Grade.distinction), (1, Grade.pass), (3, Grade.resit))
  var telling = Telling(verdict_with(extras))
  for told in 0..=extras {
    expect telling.notes().size == told and telling.grade() is none
    telling.tell_more()
  }

  for finished in [telling, Telling.all_at_once(verdict_with(extras))] {
    expect finished.notes().size == extras and finished.grade() == grade
  }
}
