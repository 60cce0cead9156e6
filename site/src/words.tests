import ./rules/hex { Hex, Pose, Turn }
import ./rules/realm { Realm }
import ./rules/samples { Coasts, at, poses_within, realm_of, two_bars }
import ./rules/survey { Survey }
import ./rules/wedding { Wedding }

test "land that falls with a cut is mentioned, whether or not it can be paid for" {
  var generous = two_bars(at(0, 5)), thrifty = two_bars(at(0, 5), allowance: 1)
  expect report(1, generous.trim_at(at(2, 0)))
    == "Applemere gives up 2 tiles, counting the land that fell with the cut."
  expect report(1, thrifty.trim_at(at(2, 5)))
    == "That cut would cost Heatherhigh 2 tiles, and it can spare 1."
}

test "a fit isn't called affordable because both families have given up the same place" {
  tip = at(2, 0)
  realm = Realm.with_cuts(realm_of("T o o", 1).chart, [tip])
  expect advice(1, Courtship { home: realm, visitor: realm, pose: Pose {} }, 0, 17)
    == "2 tiles overlap, which is more than the families can spare. Try another fit."
}

fn is_called_hopeless(courtship: Courtship) -> Bool {
  advice(1, courtship, 0, 17).ends_with("Try another fit.")
}

test "a fit is called hopeless just when it would be with all the land restored" {
  chart = realm_of("T o o\n o o", each(1, 2)).chart
  home = Realm.with_cuts(chart, [each(chart.land)])
  visitor = Realm.with_cuts(chart, [each(chart.land)])
  for pose in poses_within(3) {
    restored = Courtship { home: Realm(chart), visitor: Realm(chart), pose }
    expect is_called_hopeless(restored) == (restored.overlaps().size > 2 * chart.allowance)
    expect is_called_hopeless(Courtship { home, visitor, pose }) == is_called_hopeless(restored)
  }
}

test "the advice is to tap or restore just where some sharing can dock, whatever's been shaved" {
  Wedding { home, visitor, .. } = Wedding(1)
  cuts: List<Hex> = each([], [at(1, 0)], [at(1, 4)])
  for pose in poses_within(10) {
    courtship = Courtship { home: Realm.with_cuts(home, cuts), visitor: Realm(visitor), pose }
    if courtship.overlaps().is_empty() or courtship.is_hopeless() { continue }
    said = advice(1, courtship, 0, 17)
    expect (said.contains("Tap") or said.contains("restore")) == has_worth(courtship)
    expect said.ends_with("no sharing can dock. Look for another fit.") == not has_worth(courtship)
  }
}

// A slow model, from the ticket's words. It taps each striped tile once or twice, in every order.
fn can_tap_to_a_docking(courtship: Courtship, edit seen: Set<List<List<Hex>>>) -> Bool {
  if courtship.overlaps().is_empty() {
    return (Docking.of(courtship).steps() > 0) catch _ { false }
  }

  for place in courtship.overlaps() {
    var next = copy courtship
    for _ in 0..2 {
      if next.trim_at(place).shaved is none { break }
      expect courtship.home.cuts.all(cut => next.home.cuts.has(cut))
      expect courtship.visitor.cuts.all(cut => next.visitor.cuts.has(cut))
      lost = Family.all.map(family => next.scars(family))
      if seen.has(lost) { continue }
      seen.add(lost)
      if can_tap_to_a_docking(next, edit seen) { return true }
    }
  }

  false
}

fn with_all_land(take courtship: Courtship) -> Courtship {
  courtship.restore_all()
  courtship
}

fn has_worth(courtship: Courtship) -> Bool {
  Survey.of(courtship.home.chart, courtship.visitor.chart, courtship.pose) is :worth(_)
}

// The fit has to have a worth.
fn compare_advice_with_model(courtship: Courtship) {
  if courtship.overlaps().is_empty() { return }
  overlap = with_all_land(courtship).overlaps()
  shaved = courtship.home.cuts + courtship.visitor.cuts.map(cut => courtship.pose.place(cut))
  var seen = Set<List<List<Hex>>>()
  expected = if can_tap_to_a_docking(courtship, edit seen) {
    "Tap a striped tile"
  } else if shaved.any(place => not overlap.has(place)) {
    "restore the land that was shaved elsewhere"
  } else {
    expect not shaved.is_empty()
    "Tap a tile that has already been given up"
  }

  expect advice(1, courtship, 0, 17).contains(expected)
}

test "after any two taps at any of the first wedding's fits, the advice agrees with a slow model" {
  set_time_limit(2m)
  Wedding { home, visitor, .. } = Wedding(1)
  for pose in poses_within(10, turns: [each(0..6)]) {
    whole = Courtship { home: Realm(home), visitor: Realm(visitor), pose }
    if whole.overlaps().is_empty() or not has_worth(whole) { continue }
    compare_advice_with_model(whole)
    for first in home.land + whole.visiting_land() {
      var once = copy whole
      if once.trim_at(first).shaved is none { continue }
      compare_advice_with_model(once)
      for second in whole.overlaps() {
        var twice = copy once
        _ = twice.trim_at(second)
        compare_advice_with_model(twice)
      }
    }
  }
}

type Tap = in_the_overlap(u8) | on_green(u8) | on_purple(u8)

test "at any wedding, the advice agrees with the model after each tap" (
  number: Number,
  turn: Turn,
  picks: (u8, u8),
  taps: [Tap; 8],
) {
  set_time_limit(2m)
  coasts = Coasts.of(Wedding(number))

  // The visitor goes round the green coast until the fit has a worth.
  for i in 0..coasts.green.size {
    var courtship = coasts.laid_together(picks.0 + i, picks.1, turn)
    if not has_worth(courtship) { continue }
    overlap = courtship.overlaps()
    for tap in taps {
      _ = courtship.trim_at(match tap {
        :in_the_overlap(pick) => overlap[pick % overlap.size]
        :on_green(pick) => coasts.green[pick % coasts.green.size]
        :on_purple(pick) => courtship.pose.place(coasts.purple[pick % coasts.purple.size])
      })

      compare_advice_with_model(courtship)
    }

    return
  }
}

test "a dance is compared with the page's best in words" {
  expect comparison(18, 17) == "You beat the page's best by 1 step."
  expect comparison(17, 17) == "The page found no longer seam than yours."
  expect comparison(14, 17) == "Your dance is 3 steps short of the page's best."
  expect comparison(13, 17)
    == "Your dance is 4 steps short of the page's best. A second ring takes 14."
}
