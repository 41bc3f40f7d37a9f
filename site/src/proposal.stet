// What the solver found for one dimension, with the answer that taking it would give.
import ./budget { Basis }
import ./chain { Chain, Part, worst_case }
import ./fit { Answer, Required }
import ./millimeters { mm }
import ./solver { widest, widest_equal }
import ./solver_proofs
import ./stackup { Dimension, Stackup }
import ./wording { below_zero_caution, microns }

// A part for the dimension's row, and the answer that the sheet would then have.
pub data Offer { part: Part, answer: Answer }

// `equal` is the widest ± tolerance, unless that's nothing or is the first offer itself.
pub data Proposal { first: Offer, equal: Offer? }

// With `no_room`, the other parts would have to be tightened first.
pub type Outcome = proposed(Proposal) | no_room(reason: Text) | out_of_reach(reason: Text)

pub fn solve(stackup: Stackup, dimension: Dimension, basis: Basis) -> Outcome {
  require stackup.dimensions.has(dimension)
  claim never panics
  claim if result is :proposed(found) { basis.accepts(found.first.answer.verdict) }

  others = stackup.parts_except(dimension.id)
  required = stackup.required
  match widest(others, dimension.part, required, basis) {
    :found(part) => {
      proof solver_proofs.the_widest_fits(
        others,
        dimension.part,
        part,
        others + [part],
        required,
        basis,
      )
      first = offer(others, part, required)
      if widest_equal(others, dimension.part, required, basis) is some(equal)
          and equal != part
          and equal.band() > 0 {
        return :proposed(Proposal { first, equal: offer(others, equal, required) })
      }

      :proposed(Proposal { first, equal: none })
    }
    :no_room => :no_room(why_no_room(others, required.limits().width(), basis))
    :out_of_reach => :out_of_reach(why_out_of_reach(others, dimension.part, required, basis))
  }
}

fn offer(others: Chain, part: Part, required: Required) -> Offer {
  Offer { part, answer: fit.answer(others + [part], required) }
}

fn why_no_room(others: [Part], room: Int, basis: Basis) -> Text {
  cause = match basis {
    :worst_case => "The other parts vary by {microns(worst_case(others).width())}, and the gap may vary by only {microns(room)}."
    :statistical =>
      "The likely spread of the other parts takes up all {microns(room)} that the gap may vary."
  }

  "{cause} Even a perfect part here wouldn't be enough, so tighten another one first."
}

fn why_out_of_reach(others: Chain, part: Part, required: Required, basis: Basis) -> Text {
  reversed = Part { ..part, direction: part.direction.opposite() }
  if not part.is_solid() and widest(others, reversed, required, basis) is :found(_) {
    return "It would have to lie wholly below zero. Reverse its direction, and solve again."
  }

  "It would have to be shorter than nothing, or longer than 10 m. Check the sizes and directions."
}

pub fn band_change(now: Part, proposed: Part) -> Text {
  change = proposed.band() - now.band()
  comparison = if change == 0 {
    "as wide as"
  } else if change > 0 {
    "{microns(change)} wider than"
  } else {
    "{microns(-change)} narrower than"
  }

  "A band of {microns(proposed.band())}, {comparison} now."
}

// What someone should notice before they take a proposal.
pub fn cautions(now: Part, proposed: Part) -> List<Text> {
  var found = List<Text>()
  if proposed.size != now.size {
    found.push("The size has to change from {mm(now.size)}, where no tolerance would fit.")
  }

  if proposed.band() == 0 {
    found.push("That leaves no tolerance at all, which no shop can hold.")
  }

  if now.is_solid() and proposed.under == proposed.size {
    found.push("Its lower limit stops at zero.")
  }

  if not proposed.is_solid() { found.push(below_zero_caution) }

  found
}
