// Each paper's portrait, marks and grade, and the degree that they add up to.
import fields
import extra/data_table
import ../invigilator
import ../links
import ../rules/degree { count_resits }
import ../rules/manners { name_of }
import ../rules/paper { Paper }
import ../rules/transcript { Results, Transcript }
import ../rules/wording { shortfall }
import ./gallery { Likeness }

data Line { paper: Paper, marks: Text, grade: Text }
Line is fields.Fields

const columns = [
  data_table.column("paper", "Paper", sortable: false),
  data_table.column("marks", "Marks", sortable: false, numeric: true),
  data_table.column("grade", "Grade", sortable: false),
]

pub view TranscriptSheet(transcript: Transcript, results: Results) {
  live degree = results.degree
  live lines = results.outcomes.map(row => Line {
    paper: row.portrait.paper,
    marks: "{row.score.marks} of {row.score.out_of}",
    grade: row.score.grade.title,
  })

  live table = data_table.table(@lines, line => line.paper.name, columns)

  <section class="exam-sheet transcript light">
    <header>
      <h2>
        if transcript.is_official { "Transcript" } else { "Unofficial transcript" }
      </h2>
      <p class="aside">"{name_of(transcript.candidate)}, candidate {transcript.candidate}"</p>
      <p class="aside"><small>"Choose a paper to reopen it."</small></p>
    </header>
    <data_table.Table table={@table} label="Results" cards={false} class="results">
      view cell(line, field) {
        outcome = results.outcomes[Int(line.paper)]
        match field {
          "paper" => <button
            class="row-link plain paper"
            aria-label="Reopen {line.paper.title}"
            on.click={invigilator.reopen(transcript, line.paper)}
          >
            <Likeness portrait={outcome.portrait} pixels={120}/><u>{line.paper.title}</u>
          </button>
          "marks" => "{line.marks}"
          else => <span data-grade={outcome.score.grade}>{line.grade}</span>
        }
      }
    </data_table.Table>
    <div class="award">
      <p class="total">"{@degree.marks} of {@degree.out_of} marks"</p>
      <h2 class="stamp" data-grade={@degree.class.mood}>{@degree.class.title}</h2>
    </div>
    <p class="aside shortfall">
      {shortfall(@degree, count_resits(results.outcomes.map(row => row.score)))}
    </p>
    <button class="link" on.click={await links.share(:challenge(transcript.candidate))}>
      "Challenge a friend to these finals"
    </button>
  </section>
}
