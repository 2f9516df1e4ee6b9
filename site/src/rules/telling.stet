// A verdict is told a step at a time: each of its notes in turn, and then its grade.
import ./marking { Grade }
import ./verdict { Note, Verdict }

pub type Telling { pub readonly verdict: Verdict, steps_told: Int }
  claim 0 <= @steps_told <= @verdict.notes.size + 1

pub fn Telling.new(verdict: Verdict) -> Telling { Telling { verdict, steps_told: 0 } }

pub fn Telling.all_at_once(verdict: Verdict) -> Telling {
  Telling { verdict, steps_told: verdict.notes.size + 1 }
}

pub fn Telling.is_over(self) -> Bool { @steps_told > @verdict.notes.size }

pub fn Telling.tell_more(edit self) {
  if not @is_over() { @steps_told += 1 }
}

pub fn Telling.notes(self) -> List<Note> {
  // The notes on show are the verdict's, and once the grade is given, none is left out.
  claim result == @verdict.notes.first_items(result.size)
  claim if @grade() is not none { result == @verdict.notes }

  @verdict.notes.first_items(@steps_told)
}

pub fn Telling.grade(self) -> Grade? {
  if @is_over() { @verdict.marking.grade() } else { none }
}
