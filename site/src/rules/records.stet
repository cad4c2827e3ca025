// The player's best results, and the medals that they earn.
import json { Json }
import ./plan { Plan }
import ./ticks { ticks_per_second }

pub type Medal = door | gem | speed

// The best of all the wins in one dungeon. The time and the gem may be from different ones.
pub data Record { ticks: Int, has_gem: Bool }
Record is Json

pub fn Record.earns(self, medal: Medal, plan: Plan) -> Bool {
  match medal {
    :door => true
    :gem => @has_gem
    :speed => @ticks < plan.par_seconds * ticks_per_second
  }
}

// Records go by name, so that the dungeons can be put in another order.
pub data Records { by_name: Map<Text, Record> = Map() }
Records is Json

pub fn Records.add_win(edit self, name: Str, win: Record) {
  claim @by_name.get(name) is some(now) and match old @by_name.get(name) {
    some(before) =>
      now.ticks == min(before.ticks, win.ticks) and now.has_gem == (before.has_gem or win.has_gem)
    none => now == win
  }

  // Playing on never costs a best time or a gem, in any dungeon.
  claim every other, before in old @by_name {
    @by_name.get(other) is some(now)
      and now.ticks <= before.ticks
      and (now.has_gem or not before.has_gem)
  }

  // A win earns nothing in any other dungeon.
  claim every other: Text {
    if other != name { @by_name.get(other) == (old @by_name).get(other) }
  }

  best = @by_name.get(name) else win
  @by_name[name] = Record {
    ticks: min(best.ticks, win.ticks),
    has_gem: best.has_gem or win.has_gem,
  }
}

pub fn Records.has_medal(self, medal: Medal, plan: Plan) -> Bool {
  @by_name.get(plan.name) is some(record) and record.earns(medal, plan)
}

pub fn Records.medal_count(self, plans: [Plan]) -> Int {
  plans.sum(plan => Medal.all.count(medal => @has_medal(medal, plan)))
}

// The first dungeon that hasn't been won, or the very first if they all have.
pub fn Records.next_up(self, plans: [Plan]) -> Int {
  plans.find_where(plan => not @by_name.has(plan.name)) else 0
}
