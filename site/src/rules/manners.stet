// The candidates' names, and the polite things that they say.
import ./marking { Grade }
import ./paper { Candidate }

// The lists' sizes have no common factor, so that names and remarks come in every combination.
const first_names: List<Text> = [
  "Malphas", "Agatha", "Bifrons", "Prudence", "Orobas", "Tobias", "Lilibet", "Gremory", "Nigel",
  "Vepar", "Hester", "Barbatos", "Mildred",
]

const surnames: List<Text> = [
  "Cinderby", "Gloomwick", "the Punctual", "Sootworth", "Brimstone-Jones", "of the Lower Annex",
  "Pitchley", "the Mild", "Scorchett", "Dreadful, Jr.", "Ashgrove",
]

const greetings: List<Text> = [
  "Good evening. It’s my practical today, and all I have to do is arrive correctly. The rest is up to you.",
  "So kind of you to summon me. I was issued two horns and one tail, and I’d love to keep it that way.",
  "Please don’t be nervous. It’s only my future, and my mother is watching.",
]

pub fn name_of(candidate: Candidate) -> Text {
  "{pick(first_names, candidate)} {pick(surnames, candidate)}"
}

pub fn greeting(candidate: Candidate) -> Text { pick(greetings, candidate) }

pub fn farewell(candidate: Candidate, grade: Grade) -> Text {
  remarks: List<Text> = match grade {
    :distinction => [
      "Everything is just where I left it! I shall speak well of you below.",
      "Flawless. If you ever need anyone haunted, you have only to ask.",
      "A distinction! I may weep. Do stand back, as it’s corrosive.",
    ]
    :pass => [
      "A pass! And with the right hat, nobody need ever know. I’ve left a note or two.",
      "Thank you, that will do nicely. I’m sure I’ll grow into it.",
      "We passed! Mother will hardly recognize me, but we passed.",
    ]
    :resit => [
      "What an original interpretation. I’ve taken the liberty of making a few notes.",
      "No, no, it barely hurts. Shall we call that a rehearsal?",
      "I do admire your confidence with the chalk. Might we try once more?",
    ]
  }

  pick(remarks, candidate)
}

fn pick(choices: [Text], candidate: Candidate) -> Text { choices[candidate % choices.size] }
