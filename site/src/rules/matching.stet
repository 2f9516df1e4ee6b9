// Which drawn shape stands for which original one.
import ./figure { Figure }

// For each original shape in turn, the drawn shape that matches it, if any does.
pub type Matching { pub readonly partners: List<Int?> }
  // Each drawn shape matches at most one original shape.
  claim every later, partner in @partners {
    every earlier in 0..later { partner is none or @partners[earlier] != partner }
  }

pub fn Matching.new() -> Matching { Matching { partners: [] } }

// Gives the next original shape a partner, or leaves it without one. That's refused if the partner
// is already taken.
pub fn Matching.followed_by(self, partner: Int?) -> Matching? {
  claim (result is none) == (partner is not none and @partners.has(partner))
  claim if result is some(longer) { longer.partners == @partners + [partner] }

  if partner is not none and @partners.has(partner) { return none }
  Matching { partners: @partners + [partner] }
}

// A partner has to be on the slate, and a smudge stands for nothing.
pub spec fn is_eligible(partner: Int?, drawn: Figure) -> Bool {
  if partner is some(shape) {
    0 <= shape < drawn.shapes.size and drawn.shapes[shape].kind != :smudge
  }
}

// Whether every one of the original's shapes has been given a partner, or found to have none.
pub spec fn settles(matching: Matching, original: Figure, drawn: Figure) -> Bool {
  matching.partners.size == original.shapes.size
    and every partner in matching.partners { is_eligible(partner, drawn) }
}
