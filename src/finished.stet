// A draw's report, with the inputs that it was worked out from. Other modules can't pair a
// report with any others, so whoever saves it only has to compare those with what's stored.
import ./draw { Inputs, Report }

pub type Finished { pub readonly inputs: Inputs, pub readonly report: Report }
  claim @report == @inputs.draw_county()

pub fn Finished.new(inputs: Inputs) -> Finished {
  Finished { inputs, report: inputs.draw_county() }
}
