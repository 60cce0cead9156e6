// The page's address names the wedding that's open, so it can be shared, and Back works.
import router
import ./game
import ./rules/wedding { Number }

pub live asked_for = Number.of(router.query("wedding")?.to_int() else 0)

task follow {
  restart on @asked_for

  match @asked_for {
    some(number) => game.open(number)
    none => router.replace("?wedding={game.wedding.number}")
  }
}

pub fn go_to(number: Number) { router.push("?wedding={number}") }
