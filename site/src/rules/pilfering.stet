// What the rats do to the food: pick it up, run off with it, and drop it when the key touches them.
import ./belly { Belly }
import ./event { Event, tells_of_win }
import ./floor { Floor }
import ./food { are_well_kept }
import ./rat { Rat, daze_ticks, rat_radius }
import ./smell { Keeping, Smell, are_fresh }

// Rats only move food about. They leave alone jars, drains and loose food that the slime covers.
pub spec fn are_only_moved(now: [Smell], before: [Smell], belly: Belly) -> Bool {
  now.size == before.size and every i, smell in before {
    is_covered = smell.keeping == :loose and belly.slime.skin.surrounds(smell.place)
    if smell.keeping == :sealed or smell.lure == :drain or is_covered {
      identical(now[i], smell)
    } else {
      now[i].lure == smell.lure
        and now[i].bites_left == smell.bites_left
        and now[i].keeping != :sealed
    }
  }
}

// No rat that the key is touching still has its food.
spec fn is_out_of_reach(smell: Smell, belly: Belly) -> Bool {
  smell.keeping is not :carried(_) or not belly.key.pose.touches(smell.place, rat_radius)
}

// A dazed rat stands still and counts down, however it's touched. Only the key's touch dazes one.
spec fn has_had_turn(now: Rat, before: Rat, belly: Belly) -> Bool {
  if before.is_dazed() {
    identical(now.place, before.place) and now.dazed_ticks == before.dazed_ticks - 1
  } else if now.is_dazed() {
    now.dazed_ticks == daze_ticks and belly.key.pose.touches(now.place, rat_radius)
  }
}

pub spec fn have_had_turns(now: [Rat], before: [Rat], smells: [Smell], belly: Belly) -> Bool {
  (every smell in smells { is_out_of_reach(smell, belly) })
    and now.size == before.size
    and every i, rat in before { has_had_turn(now[i], rat, belly) }
}

// Moves the rats on by a tick. They go in turn, so of two that reach a piece together, the first
// gets it.
pub fn move_rats(
  edit rats: List<Rat>,
  edit smells: List<Smell>,
  floor: Floor,
  belly: Belly,
  edit events: List<Event>,
) {
  proved require are_fresh(smells, floor) and are_well_kept(smells, rats)
  claim are_fresh(smells, floor) and are_well_kept(smells, rats)
  claim are_only_moved(smells, old smells, belly)
  claim have_had_turns(rats, old rats, smells, belly)
  claim tells_of_win(events) == old tells_of_win(events)

  for number in 0..rats.size {
    invariant are_fresh(smells, floor) and are_well_kept(smells, rats)
    invariant are_only_moved(smells, old smells, belly)
    invariant every smell in smells {
      if smell.keeping is :carried(holder) and holder < number { is_out_of_reach(smell, belly) }
    }

    if rats[number].is_dazed() {
      rats[number].recover()
    } else {
      rats[number].run(floor)
      pick_up(rats[number], number, edit smells, belly, edit events)
      carry(edit rats[number], number, edit smells, floor, belly, edit events)
    }
  }
}

fn pick_up(
  rat: Rat,
  number: Int,
  edit smells: List<Smell>,
  belly: Belly,
  edit events: List<Event>,
) {
  // An empty-pawed rat takes the first piece that's there for the taking, and a laden one takes
  // none.
  spec before = old smells
  claim if not before.any(it => it.keeping == :carried(number))
      and before.find_where(it => is_for_the_taking(it, rat, belly)) is some(taken) {
    smells.size == before.size and every i, smell in before {
      identical(
        smells[i],
        if i == taken { Smell { ..smell, keeping: :carried(number) } } else { smell },
      )
    }
  } else {
    identical(smells, before)
  }

  claim tells_of_win(events) == old tells_of_win(events)

  if smells.any(smell => smell.keeping == :carried(number)) { return }
  index = smells.find_where(smell => is_for_the_taking(smell, rat, belly)) else return
  smells[index].keeping = :carried(number)
  events.push(:stole(smells[index].place))
}

fn is_for_the_taking(smell: Smell, rat: Rat, belly: Belly) -> Bool {
  smell.keeping == :loose
    and smell.lure != :drain
    and smell.place.distance_to(rat.place) < rat_radius
    and not belly.slime.skin.surrounds(smell.place)
}

spec fn has_one_at_most(smells: [Smell], number: Int) -> Bool {
  every i, smell in smells {
    if smell.keeping == :carried(number) {
      every j in 0..i { smells[j].keeping != smell.keeping }
    }
  }
}

fn carry(
  edit rat: Rat,
  number: Int,
  edit smells: List<Smell>,
  floor: Floor,
  belly: Belly,
  edit events: List<Event>,
) {
  proved require are_fresh(smells, floor) and has_one_at_most(smells, number) and not rat.is_dazed()

  // Its food goes where it goes, and is dropped there exactly when the key touches it.
  spec is_touched = belly.key.pose.touches(old rat.place, rat_radius)
  claim smells.size == old smells.size and every i, smell in old smells {
    if smell.keeping == :carried(number) {
      keeping = if is_touched { Keeping.loose } else { smell.keeping }
      identical(smells[i], Smell { ..smell, place: rat.place, scent: smells[i].scent, keeping })
    } else {
      identical(smells[i], smell)
    }
  }

  claim are_fresh(smells, floor) and identical(rat.place, old rat.place)
  claim rat.is_dazed() == (is_touched and (old smells).any(it => it.keeping == :carried(number)))
  claim if rat.is_dazed() { rat.dazed_ticks == daze_ticks }
  claim tells_of_win(events) == old tells_of_win(events)

  index = smells.find_where(smell => smell.keeping == :carried(number)) else return
  smells[index].move_to(floor, rat.place)
  if belly.key.pose.touches(rat.place, rat_radius) {
    smells[index].keeping = :loose
    rat.daze()
    events.push(:dropped(rat.place))
  }
}
