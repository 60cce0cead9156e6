import ./rules/samples { at, two_bars }

test "land that falls with a cut is mentioned, whether or not it can be paid for" {
  var generous = two_bars(at(0, 5)), thrifty = two_bars(at(0, 5), allowance: 1)
  expect report(1, generous.trim_at(at(2, 0)))
    == "Applemere gives up 2 tiles, counting the land that fell with the cut."
  expect report(1, thrifty.trim_at(at(2, 5)))
    == "That cut would cost Heatherhigh 2 tiles, and it can spare 1."
}

test "a dance is compared with the page's best in words" {
  expect comparison(18, 17) == "You beat the page's best by 1 step."
  expect comparison(17, 17) == "The page found no longer seam than yours."
  expect comparison(14, 17) == "Your dance is 3 steps short of the page's best."
  expect comparison(13, 17)
    == "Your dance is 4 steps short of the page's best. A second ring takes 14."
}
