// What's drawn on the ground while the player arranges the realms.
import ./game
import ./pointer
import ./rules/courtship { Family, Objection }
import ./rules/hex { Hex }
import ./rules/wedding { realm_name }
import ./scene/paths { line_path, tile_path }
import ./scene/plane { center_of }

// Every contact is drawn faintly, and the one stretch that would be scored is drawn in gold.
pub view Contacts() {
  live seam = line_path(game.stretch)
  live others = game.contacts.filter(edge => not game.stretch.has(edge))

  <path class="contacts" d={@others.map(edge => line_path([edge])).join("")}/>
  <path class="seam-edge" d={@seam}/>
  <path class="seam" d={@seam}/>
}

// The tiles that overlap or have been given up, and the landmarks that a cut was refused for.
pub view Disputes() {
  live places = game.spots.sorted_by(place => (place.r, place.q))

  <pattern
    id="stripes"
    width="9"
    height="9"
    patternUnits="userSpaceOnUse"
    patternTransform="rotate(40)"
  >
    <rect width="9" height="9" fill="#ffe3da"/>
    <rect width="4.5" height="9" fill="#e5484d"/>
  </pattern>
  for family in Family.all {
    for tile in game.courtship.realm(family).lost() key tile {
      <Scar family={family} place={game.courtship.pose_of(family).place(tile)}/>
    }
  }
  for place in @places key place { <Spot place={place}/> }
  if game.news.outcome.is_refused() {
    for place in Set.of(game.news.outcome.objections.filter_map(protected_place)) key place {
      <path class="protected" d={tile_path(place, 1.0)}/>
    }
  }
  if pointer.outlined is some(place) and has_land(place) {
    <path class="hovered" d={tile_path(place, 0.95)}/>
  }
}

fn has_land(place: Hex) -> Bool {
  game.courtship.home.land.has(place) or game.courtship.visiting_land().has(place)
}

fn protected_place(objection: Objection) -> Hex? {
  :removes(landmark) | :detaches(landmark) = objection.refusal else return none
  game.courtship.pose_of(objection.family).place(landmark.tile)
}

// A scar falls away when it first appears, and leaves its outline.
view Scar(family: Family, place: Hex) {
  <g class="scar {family.name}" transform="translate({center_of(place).svg()})">
    <path class="outline" d={tile_path(Hex {}, 0.68)}/>
    <path class="chip" d={tile_path(Hex {}, 1.0)}/>
  </g>
}

// A place that the keyboard can reach. It keeps the focus as it passes between the families.
view Spot(place: Hex) {
  live giver = Family.all.first_where(family => game.courtship.scars(family).has(place))
  live state = match @giver {
    some(family) => "Given up by {realm_name(game.wedding.number, family)}"
    none => "Overlap"
  }

  <path
    class="spot"
    class.overlap={@giver is none}
    d={tile_path(place, 0.92)}
    role="button"
    tabindex="0"
    aria-label="{@state}, column {place.q}, row {place.r}"
    on.keydown.enter.prevent={game.trim(place)}
    on.keydown.space.prevent={game.trim(place)}
  />
}
