import ./savings { WholePercent }

fn figure_for(percent: Int, step: ClaimStep, advertised: WholePercent = 1) -> Int {
  Claim { percent, advertised: Saving { percent: advertised, times: 12, versus: 0 } }.figure(step)
}

test "a saving is rounded down to a multiple of the step" {
  expect figure_for(32, 5) == 30 and figure_for(56, 5) == 55 and figure_for(35, 10) == 30
  expect figure_for(5, 5) == 5 and figure_for(33, 1) == 33
}

test "a saving is never rounded up, even if that's nearer" {
  expect figure_for(34, 5) == 30 and figure_for(99, 25) == 75
}

test "a saving that's under the step keeps its whole percent" {
  percent = each(1..5)
  expect figure_for(percent, 5) == percent
}

test "a saving isn't rounded under the one that's advertised" {
  expect figure_for(34, 5, advertised: 32) == 32 and figure_for(36, 5, advertised: 32) == 35
}
