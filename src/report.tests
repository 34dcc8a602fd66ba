fn verdict_on(jobs: Size, steps: Size, cycles: Size) -> Text {
  verdict(Work { jobs, steps, cycles }, Work { jobs: 2, steps: 900, cycles: 600 })
}

test verdict_on {
  2, 900, 600  => "100.0% of a healthy chip"
  2, 900, 1800 => "33.3% of a healthy chip"
  1, 450, 1200 => "25.0% of a healthy chip"
  1, 90, 9     => "10.0% of a healthy chip, over the time that the healthy one takes"
  0, 0, 0      => "0.0% of a healthy chip"
}

expect verdict(Work {}, Work {}) == "unknown, since no job finishes on a healthy chip either"
