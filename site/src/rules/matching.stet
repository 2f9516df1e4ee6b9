// Which drawn shape stands for which original one.

// For each original shape in turn, the drawn shape that matches it, if any does.
pub type Matching { pub readonly partners: List<Int?> }
  // Each drawn shape matches at most one original shape.
  claim every later, partner in @partners {
    every earlier in 0..later { partner is none or @partners[earlier] != partner }
  }

pub fn Matching.new() -> Matching { Matching { partners: [] } }

// Gives the next original shape a partner, or leaves it without one. That's refused if the partner
// is already taken.
pub fn Matching.followed_by(self, partner: Int?) -> Matching? {
  claim (result is none) == (partner is not none and @partners.has(partner))
  claim if result is some(longer) { longer.partners == @partners + [partner] }

  if partner is not none and @partners.has(partner) { return none }
  Matching { partners: @partners + [partner] }
}
