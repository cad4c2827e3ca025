// The game, put into words.
import ./rules/game { Game }
import ./rules/key { Teeth }
import ./rules/lock { Refusal }
import ./rules/ticks { ticks_per_second }

// Some of the numbers here come from the browser's storage, which may hold anything.
must only panic explicitly

// A time in seconds, rounded down to a tenth.
pub fn clock(ticks: Int) -> Text {
  tenths = ticks % ticks_per_second * 10 / ticks_per_second
  "{ticks / ticks_per_second}.{tenths} s"
}

expect clock(0) == "0.0 s" and clock(59) == "0.9 s" and clock(3666) == "61.1 s"

pub fn pattern(teeth: Teeth) -> Text { teeth.map(tooth => tooth.name).join(", ") }

// Whatever the player most needs to know just now, if anything.
pub fn advice(game: Game) -> Str? {
  if game.fate is not :swallowed { return none }
  if game.rebuff() is some(rebuff) { return complaint(rebuff.reason) }
  if game.jam is some(gap) {
    if game.winch is some(winch) and winch.plate == gap.center {
      if winch.is_open() { return "The gate is up! Turn to slip free." }
      return "Jammed on the plate. Hold still while the gate rises."
    }

    return "Jammed! Turn to slip through."
  }

  if game.craving() is some(smell) and smell.lure == :drain {
    if smell.place.distance_to(game.heart()) < 260.0 { return "The drain! Poke the slime away." }
  }

  none
}

table complaint(reason: Refusal) -> Str {
  :wrong_teeth => "Wrong teeth for this lock."
  :bow_first   => "That's the wrong end. Go in tip first."
  :slanted     => "Too slanted. Straighten up."
}

// What the picture shows, for someone who can't see it.
pub fn description(game: Game) -> Text {
  if game.fate is :unlocked(_) { return "The key is in the lock" }
  if game.fate is :drained(_) { return "The slime has gone down a drain" }
  if game.ticks == 0 { return "The slime is asleep" }
  if game.urge() is :flee(_) { return "The slime is flinching" }
  smell = game.craving() else return "The slime is resting"
  if smell.keeping is :carried(_) {
    return "The slime is chasing a rat with the {smell.lure.label}"
  }

  "The slime is {if game.meal() is none { "heading for" } else { "eating" }} the {smell.lure.label}"
}
