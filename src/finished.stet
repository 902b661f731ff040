// A draw's outcome, with the inputs that it was worked out from. Other modules can't pair an
// outcome with any others, so whoever saves it only has to compare those with what's stored.
import ./draw { Inputs, Outcome }

pub type Finished { pub readonly inputs: Inputs, pub readonly outcome: Outcome }
  claim @outcome == @inputs.draw_county()

pub fn Finished.new(inputs: Inputs) -> Finished {
  Finished { inputs, outcome: inputs.draw_county() }
}
