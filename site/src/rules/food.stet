// The rule of food: each piece is in one place, and is never copied or lost, and never regains a
// bite. This file only states it. Cracking jars, moving rats and feeding all have to keep it.
import ./key { Pose }
import ./rat { Rat }
import ./smell { Smell }

// What's carried is food, and is just where its rat is. That rat isn't dazed, and has nothing else.
pub spec fn are_well_kept(smells: [Smell], rats: [Rat]) -> Bool {
  every i, smell in smells {
    if smell.keeping is :carried(number) {
      smell.lure != :drain
        and 0 <= number < rats.size
        and identical(smell.place, rats[number].place)
        and not rats[number].is_dazed()
        and every j in 0..i { smells[j].keeping != smell.keeping }
    }
  }
}

// `thrust` is how the key is lying, if it's being paddled forward. The proof of a tick is too slow
// if it looks into this geometry.
spec fn is_struck(jar: Smell, thrust: Pose?) -> Bool {
  opaque
  thrust is some(pose) and jar.is_jar_at_tip(pose)
}

// A jar stays as it is until the tip is paddled into it, and is never sealed again. Neither a jar
// nor a drain ever moves.
spec fn is_same_piece(now: Smell, before: Smell, thrust: Pose?) -> Bool {
  stays_sealed = before.keeping == :sealed and not is_struck(before, thrust)
  now.lure == before.lure
    and (now.keeping == :sealed) == stays_sealed
    and (not (stays_sealed or before.lure == :drain) or identical(now.place, before.place))
}

pub spec fn are_unbitten(now: [Smell], before: [Smell], thrust: Pose?) -> Bool {
  now.size == before.size and every i, smell in before {
    is_same_piece(now[i], smell, thrust) and now[i].bites_left == smell.bites_left
  }
}

// `gone` is the position of the piece that has been eaten up, or is past the end if none has. Food
// never regains a bite, and loses one only if it's loose.
pub spec fn accounts_for(now: [Smell], before: [Smell], gone: Int, thrust: Pose?) -> Bool {
  is_one_gone = gone < before.size
  now.size == before.size - (if is_one_gone { 1 } else { 0 })
    and (not is_one_gone or before[gone].bites_left == 1)
    and every i, smell in now {
      was = before[if i < gone { i } else { i + 1 }]
      is_bitten = smell.keeping == :loose and smell.bites_left == was.bites_left - 1
      is_same_piece(smell, was, thrust) and (is_bitten or smell.bites_left == was.bites_left)
    }
}

// No food is copied or lost. A piece goes only with its last bite, and the rest keep their order.
pub spec fn is_all_accounted_for(now: [Smell], before: [Smell], thrust: Pose?) -> Bool {
  any gone in 0..=before.size { accounts_for(now, before, gone, thrust) }
}

pub spec fn are_uneaten(now: [Smell], before: [Smell]) -> Bool {
  now.size == before.size and every i, smell in before {
    now[i].lure == smell.lure and now[i].bites_left == smell.bites_left
  }
}

// If the rest of a tick bites nothing, then whatever accounts for the feeding accounts for it all.
pub proof fn feeding_adds_up(fed: [Smell], unfed: [Smell], before: [Smell], thrust: Pose?) {
  require are_unbitten(unfed, before, thrust)
  require identical(fed, unfed) or is_all_accounted_for(fed, unfed, none)
  claim is_all_accounted_for(fed, before, thrust)
}
