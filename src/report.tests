import ./comparison { Work }

fn throughput_of(jobs: Size, steps: Size, cycles: Size) -> Text {
  healthy = Work { jobs: 2, steps: 900, cycles: 600 }
  describe_throughput(Totals { broken: Work { jobs, steps, cycles }, healthy })
}

test throughput_of {
  2, 900, 600  => "100.0% of a healthy chip"
  2, 900, 1800 => "33.3% of a healthy chip"
  1, 450, 1200 => "25.0% of a healthy chip"
  1, 90, 9     => "10.0% of a healthy chip, over the time that the healthy one takes"
  0, 0, 0      => "0.0% of a healthy chip"
}

expect describe_throughput(Totals { broken: Work {}, healthy: Work {} })
  == "unknown, since no job finishes on a healthy chip either"
