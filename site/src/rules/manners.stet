// The candidates' names, and the polite things that they say.
import ./degree { Class }
import ./marking { Grade }
import ./paper { Candidate, Paper }

// The lists' sizes have no common factor, so that names and remarks come in every combination.
const first_names: List<Text> = [
  "Malphas", "Agatha", "Bifrons", "Prudence", "Orobas", "Tobias", "Lilibet", "Gremory", "Nigel",
  "Vepar", "Hester", "Barbatos", "Mildred",
]

const surnames: List<Text> = [
  "Cinderby", "Gloomwick", "the Punctual", "Sootworth", "Brimstone-Jones", "of the Lower Annex",
  "Pitchley", "the Mild", "Scorchett", "Dreadful, Jr.", "Ashgrove",
]

const greetings: List<Text> = [
  "Good evening. It’s my practical today, and all I have to do is arrive correctly. The rest is up to you.",
  "So kind of you to summon me. I was issued two horns and one tail, and I’d love to keep it that way.",
  "Please don’t be nervous. It’s only my future, and my mother is watching.",
]

pub fn name_of(candidate: Candidate) -> Text {
  "{pick(first_names, candidate)} {pick(surnames, candidate)}"
}

pub fn greeting(candidate: Candidate) -> Text { pick(greetings, candidate) }

pub fn farewell(candidate: Candidate, grade: Grade) -> Text {
  remarks: List<Text> = match grade {
    :distinction => [
      "Everything is just where I left it! I shall speak well of you below.",
      "Flawless. If you ever need anyone haunted, you have only to ask.",
      "A distinction! I may weep. Do stand back, as it’s corrosive.",
    ]
    :pass => [
      "A pass! And with the right hat, nobody need ever know. I’ve left a note or two.",
      "Thank you, that will do nicely. I’m sure I’ll grow into it.",
      "We passed! Mother will hardly recognize me, but we passed.",
    ]
    :resit => [
      "What an original interpretation. I’ve taken the liberty of making a few notes.",
      "No, no, it barely hurts. Shall we call that a rehearsal?",
      "I do admire your confidence with the chalk. Might we try once more?",
    ]
  }

  pick(remarks, candidate)
}

pub table finals_greeting(paper: Paper) -> Str {
  :imp       => "My finals! Six papers, and one look at each. I’ve had my horns pressed specially."
  :gremlin   => "One down. I’ve been put back as I was, so do feel free to start afresh."
  :fiend     => "They say that the third paper is where most candidates lose their heads."
  :horror    => "Halfway! Would you care for a biscuit? They’re only slightly cursed."
  :duke      => "My tutor failed this one twice, and he still has the tentacles."
  :archdemon => "The last paper. Whatever happens, it has been an honor to be drawn by you."
}

// The usual remarks on a resit hope for another try, and the finals have none.
pub fn finals_regret(paper: Paper) -> Text {
  if Int(paper) % 2 == 0 {
    "Ah. Well, what’s chalked is chalked. I’ve taken the liberty of making a few notes."
  } else {
    "No, no, it barely hurts. Let us be brave, and say no more about it."
  }
}

pub table graduation_speech(class: Class) -> Str {
  :first     => "A First! Chancellor, fellows, things in the rafters: I owe it all to my summoner, whose chalk never faltered. I shall think of you fondly at every haunting."
  :second    => "A Second, and a thoroughly respectable one. I thank my summoner, who had nearly all of me in the right place nearly all of the time. Mother is having it framed."
  :third     => "A Third is a degree, and the hat is just the same. My thanks to my summoner, for an education that has broadened me, chiefly at the sides."
  :no_degree => "No hat for me today, but please don’t reproach yourself. I’ve been some remarkable shapes, and few graduates can say that. Thank you for having me."
}

fn pick(choices: [Text], candidate: Candidate) -> Text { choices[candidate % choices.size] }
