// The outcome of an exam. The report, the red chalk and the demon are all drawn from its one list
// of notes.
import ./demon { Deformity, deformities_from }
import ./drawing { Drawing }
import ./marking { Marking, mark }
import ./mistake { Mistake }

pub data Note { key number: Int, mistake: Mistake, cost: Int, deformity: Deformity }

pub type Verdict { pub readonly marking: Marking, pub readonly notes: List<Note> }
  // There's one note for each mistake, and it has that mistake's cost and deformity.
  claim @notes.size == @marking.mistakes.size
  claim every i, note in @notes {
    note.number == i + 1
      and note.mistake == @marking.mistakes[i]
      and note.cost == @marking.costs[i]
      and note.deformity == deformities_from(@marking.mistakes)[i]
  }

pub fn Verdict.new(original: Drawing, attempt: Drawing) -> Verdict {
  claim identical(result.marking, mark(original.figure, attempt.figure))

  marking = mark(original.figure, attempt.figure)
  deformities = deformities_from(marking.mistakes)
  var notes = List<Note>()
  for i, mistake in marking.mistakes {
    notes.push(Note { number: i + 1, mistake, cost: marking.costs[i], deformity: deformities[i] })
  }

  Verdict { marking, notes }
}
