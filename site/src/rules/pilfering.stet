// What the rats do to the food: pick it up, run off with it, and drop it when the key touches them.
import ./belly { Belly }
import ./floor { Floor }
import ./game { Event }
import ./rat { Rat, rat_radius }
import ./smell { Smell }

// Moves the rats on by a tick. They go in turn, so of two that reach a piece together, the first
// gets it.
pub fn move_rats(
  edit rats: List<Rat>,
  edit smells: List<Smell>,
  floor: Floor,
  belly: Belly,
  edit events: List<Event>,
) {
  for number in 0..rats.size {
    if rats[number].is_dazed() {
      rats[number].recover()
    } else {
      rats[number].run(floor)
      pick_up(rats[number], number, edit smells, belly, edit events)
      carry(edit rats[number], number, edit smells, floor, belly, edit events)
    }
  }
}

fn pick_up(
  rat: Rat,
  number: Int,
  edit smells: List<Smell>,
  belly: Belly,
  edit events: List<Event>,
) {
  if smells.any(smell => smell.keeping == :carried(number)) { return }
  index = smells.find_where(smell => is_for_the_taking(smell, rat, belly)) else return
  smells[index].keeping = :carried(number)
  events.push(:stole(smells[index].place))
}

fn is_for_the_taking(smell: Smell, rat: Rat, belly: Belly) -> Bool {
  smell.keeping == :loose
    and smell.lure != :drain
    and smell.place.distance_to(rat.place) < rat_radius
    and not belly.slime.skin.surrounds(smell.place)
}

fn carry(
  edit rat: Rat,
  number: Int,
  edit smells: List<Smell>,
  floor: Floor,
  belly: Belly,
  edit events: List<Event>,
) {
  index = smells.find_where(smell => smell.keeping == :carried(number)) else return
  smells[index].move_to(floor, rat.place)
  if belly.key.pose.touches(rat.place, rat_radius) {
    smells[index].keeping = :loose
    rat.daze()
    events.push(:dropped(rat.place))
  }
}
