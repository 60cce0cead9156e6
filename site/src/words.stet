// What the page says to the player.
import ./rules/advice { Advice, Remedy }
import ./rules/board { Finding }
import ./rules/courtship { Family, Objection, Outcome }
import ./rules/docking { Docking }
import ./rules/verdict { splendid_from }
import ./rules/wedding { Number, couple, realm_name }

pub fn tiles(count: Int) -> Text { count.with_noun("tile", "tiles") }
pub fn steps(count: Int) -> Text { count.with_noun("step", "steps") }

// What came of a tap. It's empty if nothing did.
pub fn report(number: Number, outcome: Outcome) -> Text {
  var sentences = outcome.objections.map(objection => refusal(number, objection))
  if outcome.shaved is some(family) {
    fallen = if outcome.cost > 1 { ", counting the land that fell with the cut" } else { "" }
    sentences.push("{realm_name(number, family)} gives up {tiles(outcome.cost)}{fallen}.")
  } else if outcome.restored is some(family) {
    sentences.push("{realm_name(number, family)} has its land back.")
  }

  sentences.join(" ")
}

fn refusal(number: Number, objection: Objection) -> Text {
  name = realm_name(number, objection.family)
  match objection.refusal {
    :no_land => "{name} has no land there."
    :removes(landmark) => "{name} will never give up its {landmark.kind.name}."
    :detaches(landmark) => "{name} won't have its {landmark.kind.name} cut adrift."
    :inland => "{name} can only be shaved from the coast."
    :too_costly(_, 0) => "{name} has no more land to spare."
    :too_costly(cost, left) => "That cut would cost {name} {tiles(cost)}, and it can spare {left}."
  }
}

pub fn finding(number: Number, found: Finding) -> Text {
  worth = match found.survey {
    :apart => "The realms don't touch, so this fit has no worth."
    :no_sharing => "No sharing can dock, so this fit has no worth."
    :worth(docking) => "This fit is worth {steps(docking.steps())}. "
      + "{realm_name(number, :home)} would lose {tiles(docking.loss(:home))}, "
      + "and {realm_name(number, :visitor)} {tiles(docking.loss(:visitor))}."
  }

  if not found.was_crowded_out { return worth }
  "{worth} It wasn't kept, as the notebook had five at least as long."
}

pub fn advise(number: Number, advice: Advice) -> Text {
  match advice {
    :bring_together => "Drag {realm_name(number, :visitor)} over to {realm_name(number, :home)}, and turn it until their coasts nearly fit."
    :dock_or_look_on(length) =>
      "The coasts meet for {steps(length)}. Dock here, or look for a longer seam."
    :dock(length) =>
      "The coasts meet for {steps(length)}, and the page found nothing longer. Time to dock!"
    :overlap(count, remedy) => on_overlap(count, remedy)
  }
}

fn on_overlap(count: Int, remedy: Remedy) -> Text {
  overlap = count.with_noun("tile overlaps", "tiles overlap")
  match remedy {
    :shave =>
      "{overlap}. Tap a striped tile to shave it, and again to have the other family give it up."
    :restore => "{overlap}. To pay for that, first restore the land that was shaved elsewhere."
    :pass_along => "{overlap}. Tap a tile that has already been given up, to change who loses it."
    :hopeless => "{overlap}, which is more than the families can spare. Try another fit."
    :no_sharing => "{overlap}, but no sharing can dock. Look for another fit."
    :another_fit => "{overlap}. Look for another fit."
  }
}

// What the families got back at docking. It's empty if neither got anything.
pub fn land_back(number: Number, before: Docking, after: Docking) -> Text {
  var sentences = List<Text>()
  for family in Family.all {
    count = before.loss(family) - after.loss(family)
    if count > 0 {
      sentences.push("{realm_name(number, family)} gets {tiles(count)} back.")
    }
  }

  sentences.join(" ")
}

pub fn announcement(number: Number, length: Int, is_over: Bool) -> Text {
  if is_over {
    "{couple(number)} are wed, with a dance of {steps(length)}."
  } else {
    "The realms are joined! {couple(number)} lead their guests along the seam."
  }
}

pub fn best_on_show(best: Int) -> Text {
  "This is the best docking that the page found, with {steps(best)}."
}

pub fn comparison(length: Size, best: Size) -> Text {
  if length > best { return "You beat the page's best by {steps(length - best)}." }
  if length == best { return "The page found no longer seam than yours." }

  short = "Your dance is {steps(best - length)} short of the page's best."
  if length >= splendid_from(best) {
    short
  } else {
    "{short} A second ring takes {splendid_from(best)}."
  }
}
