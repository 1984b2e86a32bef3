// How the report writes its numbers.
import ./assessment { Estimate }
import ./flows { Flow }
import ./plant { Weighing }

pub type Decimals = Int where 0 <= it <= 100, "must be from 0 to 100"

// Returns enough decimals to show two digits of the finest uncertainty.
pub fn decimals_for(weighings: [Weighing]) -> Decimals {
  finest = weighings.min_by(weighing => weighing.uncertainty) else return 0
  exponent = finest.uncertainty.log10().floor().to_int(-51, 51)
    else panic("an uncertainty is between 1e-50 and 1e50")
  max(1 - exponent, 0)
}

// A tiny negative number is written as 0, with no sign.
pub fn amount(value: F64, decimals: Decimals) -> Text {
  (if rounds_to_zero(value, decimals) { 0.0 } else { value }).to_fixed(decimals)
}

// An uncertainty is never written as 0, which would claim that the flow is exact.
pub fn uncertainty(value: F64, decimals: Decimals) -> Text {
  if not rounds_to_zero(value, decimals) { return value.to_fixed(decimals) }
  "<" + F64.from_decimal(1, -decimals).to_fixed(decimals)
}

// Returns a flow's amount and its uncertainty.
pub fn flow(shown: Flow, decimals: Decimals) -> (Text, Text) {
  claim if shown is :undetermined { result.0 == "undetermined" and result.1 == "" }

  match shown {
    :undetermined => ("undetermined", "")
    :known(value, spread) => (amount(value, decimals), uncertainty(spread, decimals))
  }
}

// Returns a purity's or a recovery's percentage and its uncertainty.
pub fn estimate(shown: Estimate, decimals: Decimals) -> (Text, Text) {
  match shown {
    :undetermined => ("undetermined", "")
    :too_little_flow => ("too little flow", "")
    :known(percent, spread) => (amount(percent, decimals), uncertainty(spread, decimals))
  }
}

pub fn rounds_to_zero(value: F64, decimals: Decimals) -> Bool {
  value.abs().to_fixed(decimals) == 0.0.to_fixed(decimals)
}
