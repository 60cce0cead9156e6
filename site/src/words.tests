import ./rules/hex { Hex, Pose }
import ./rules/realm { Realm }
import ./rules/samples { at, realm_of, two_bars }
import ./rules/survey { Survey }
import ./rules/wedding { Wedding }

test "land that falls with a cut is mentioned, whether or not it can be paid for" {
  var generous = two_bars(at(0, 5)), thrifty = two_bars(at(0, 5), allowance: 1)
  expect report(1, generous.trim_at(at(2, 0)))
    == "Applemere gives up 2 tiles, counting the land that fell with the cut."
  expect report(1, thrifty.trim_at(at(2, 5)))
    == "That cut would cost Heatherhigh 2 tiles, and it can spare 1."
}

test "a fit isn't called affordable because both families have given up the same place" {
  tip = at(2, 0)
  realm = Realm.with_cuts(realm_of("T o o", 1).chart, [tip])
  expect advice(1, Courtship { home: realm, visitor: realm, pose: Pose {} }, 0, 17)
    == "2 tiles overlap, which is more than the families can spare. Try another fit."
}

fn is_called_hopeless(courtship: Courtship) -> Bool {
  advice(1, courtship, 0, 17).ends_with("Try another fit.")
}

test "a fit is called hopeless just when it would be with all the land restored" {
  chart = realm_of("T o o\n o o", each(1, 2)).chart
  home = Realm.with_cuts(chart, [each(chart.land)])
  visitor = Realm.with_cuts(chart, [each(chart.land)])
  for i in 0..6 * 7 * 7 {
    pose = Pose { turn: i % 6, at: at(i / 6 % 7 - 3, i / 6 / 7 - 3) }
    restored = Courtship { home: Realm(chart), visitor: Realm(chart), pose }
    expect is_called_hopeless(restored) == (restored.overlaps().size > 2 * chart.allowance)
    expect is_called_hopeless(Courtship { home, visitor, pose }) == is_called_hopeless(restored)
  }
}

test "the advice is to tap or restore just where some sharing can dock, whatever's been shaved" {
  Wedding { home, visitor, .. } = Wedding(1)
  cuts: List<Hex> = each([], [at(1, 0)], [at(1, 4)])
  for i in 0..6 * 21 * 21 {
    pose = Pose { turn: i % 6, at: at(i / 6 % 21 - 10, i / 6 / 21 - 10) }
    courtship = Courtship { home: Realm.with_cuts(home, cuts), visitor: Realm(visitor), pose }
    if courtship.overlaps().is_empty() or courtship.is_hopeless() { continue }
    said = advice(1, courtship, 0, 17)
    has_worth = Survey.of(home, visitor, pose) is :worth(_)
    expect (said.contains("Tap") or said.contains("restore")) == has_worth
    expect said.ends_with("no sharing can dock. Look for another fit.") == not has_worth
  }
}

test "a dance is compared with the page's best in words" {
  expect comparison(18, 17) == "You beat the page's best by 1 step."
  expect comparison(17, 17) == "The page found no longer seam than yours."
  expect comparison(14, 17) == "Your dance is 3 steps short of the page's best."
  expect comparison(13, 17)
    == "Your dance is 4 steps short of the page's best. A second ring takes 14."
}
