expect amount(-0.004, 2) == "0.00"
expect amount(-0.006, 2) == "-0.01"
expect uncertainty(0.004, 2) == "<0.01"
expect uncertainty(0.006, 2) == "0.01"
expect uncertainty(0.3, 0) == "<1"
expect flow(:known(12.34, 0.56), 1) == ("12.3", "0.6")

fn decimals_of(uncertainties: [F64]) -> Int {
  decimals_for(uncertainties.map(uncertainty => Weighing {
    stream: 0,
    part: :total,
    reading: 0.0,
    uncertainty,
  }))
}

expect decimals_of([]) == 0
expect decimals_of([30.0, 2.5]) == 1
expect decimals_of([0.1]) == 2
expect decimals_of([1e50]) == 0
expect decimals_of([1e-50]) == 51
