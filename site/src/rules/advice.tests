import ./courtship { Family }
import ./hex { Hex, Turn }
import ./realm { Realm }
import ./samples { Coasts, at, poses_within, realm_of }
import ./survey { Survey }
import ./wedding { Number, Wedding }

// It's none where the advice isn't about an overlap.
fn remedy_advised(courtship: Courtship) -> Remedy? {
  :overlap(_, remedy) = Advice.of(courtship, 0, 17) else return none
  remedy
}

test "a fit isn't called affordable because both families have given up the same place" {
  tip = at(2, 0)
  realm = Realm.with_cuts(realm_of("T o o", 1).chart, [tip])
  expect Advice.of(Courtship { home: realm, visitor: realm, pose: Pose {} }, 0, 17)
    == :overlap(2, :hopeless)
}

fn is_called_hopeless(courtship: Courtship) -> Bool { remedy_advised(courtship) == :hopeless }

test "a fit is called hopeless just when it would be with all the land restored" {
  chart = realm_of("T o o\n o o", each(1, 2)).chart
  home = Realm.with_cuts(chart, [each(chart.land)])
  visitor = Realm.with_cuts(chart, [each(chart.land)])
  for pose in poses_within(3) {
    restored = Courtship { home: Realm(chart), visitor: Realm(chart), pose }
    expect is_called_hopeless(restored) == (restored.overlaps().size > 2 * chart.allowance)
    expect is_called_hopeless(Courtship { home, visitor, pose }) == is_called_hopeless(restored)
  }
}

test "the advice is to tap or restore just where some sharing can dock, whatever's been shaved" {
  Wedding { home, visitor, .. } = Wedding(1)
  cuts: List<Hex> = each([], [at(1, 0)], [at(1, 4)])
  for pose in poses_within(10) {
    courtship = Courtship { home: Realm.with_cuts(home, cuts), visitor: Realm(visitor), pose }
    if courtship.overlaps().is_empty() or is_hopeless(home, visitor, pose) { continue }
    remedy = remedy_advised(courtship)
    expect (remedy is some(:shave | :restore | :pass_along)) == has_worth(courtship)
    expect (remedy == :no_sharing) == not has_worth(courtship)
  }
}

// A slow model of README.md's rule for when to advise a tap. It taps each striped tile once or
// twice, in every order.
fn can_tap_to_a_docking(courtship: Courtship, edit seen: Set<List<List<Hex>>>) -> Bool {
  if courtship.overlaps().is_empty() {
    return (Docking.of(courtship).steps() > 0) catch _ { false }
  }

  for place in courtship.overlaps() {
    var next = copy courtship
    for _ in 0..2 {
      if next.trim_at(place).shaved is none { break }
      expect courtship.home.cuts.all(cut => next.home.cuts.has(cut))
      expect courtship.visitor.cuts.all(cut => next.visitor.cuts.has(cut))
      lost = Family.all.map(family => next.scars(family))
      if seen.has(lost) { continue }
      seen.add(lost)
      if can_tap_to_a_docking(next, edit seen) { return true }
    }
  }

  false
}

fn with_all_land(take courtship: Courtship) -> Courtship {
  courtship.restore_all()
  courtship
}

fn has_worth(courtship: Courtship) -> Bool {
  Survey.of(courtship.home.chart, courtship.visitor.chart, courtship.pose) is :worth(_)
}

// The fit has to have a worth.
fn compare_advice_with_model(courtship: Courtship) {
  if courtship.overlaps().is_empty() { return }
  overlap = with_all_land(courtship).overlaps()
  shaved = courtship.home.cuts + courtship.visitor.cuts.map(cut => courtship.pose.place(cut))
  var seen = Set<List<List<Hex>>>()
  expected: Remedy = if can_tap_to_a_docking(courtship, edit seen) {
    :shave
  } else if shaved.any(place => not overlap.has(place)) {
    :restore
  } else {
    expect not shaved.is_empty()
    :pass_along
  }

  expect remedy_advised(courtship) == expected
}

test "after any two taps at any of the first wedding's fits, the advice agrees with a slow model" {
  set_time_limit(2m)
  Wedding { home, visitor, .. } = Wedding(1)
  for pose in poses_within(10, turns: [each(0..6)]) {
    whole = Courtship { home: Realm(home), visitor: Realm(visitor), pose }
    if whole.overlaps().is_empty() or not has_worth(whole) { continue }
    compare_advice_with_model(whole)
    for first in home.land + whole.visiting_land() {
      var once = copy whole
      if once.trim_at(first).shaved is none { continue }
      compare_advice_with_model(once)
      for second in whole.overlaps() {
        var twice = copy once
        _ = twice.trim_at(second)
        compare_advice_with_model(twice)
      }
    }
  }
}

type Tap = in_the_overlap(u8) | on_green(u8) | on_purple(u8)

test "at any wedding, the advice agrees with the model after each tap" (
  number: Number,
  turn: Turn,
  picks: (u8, u8),
  taps: [Tap; 8],
) {
  set_time_limit(2m)
  coasts = Coasts.of(Wedding(number))

  // The visitor goes round the green coast until the fit has a worth.
  for i in 0..coasts.green.size {
    var courtship = coasts.laid_together(picks.0 + i, picks.1, turn)
    if not has_worth(courtship) { continue }
    overlap = courtship.overlaps()
    for tap in taps {
      _ = courtship.trim_at(match tap {
        :in_the_overlap(pick) => overlap[pick % overlap.size]
        :on_green(pick) => coasts.green[pick % coasts.green.size]
        :on_purple(pick) => courtship.pose.place(coasts.purple[pick % coasts.purple.size])
      })

      compare_advice_with_model(courtship)
    }

    return
  }
}
