import ./scenes { scenes }

test "a rose is lost for each breath over par, but never the last" {
  expect scenes[1].par == 2
  expect [2, 3, 4, 9].map(breaths => scenes[1].roses_for(breaths)) == [3, 2, 1, 1]
}
