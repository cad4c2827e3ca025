// Puts a frame together, from the floor up. A Scene has everything that moves only for show, and
// nothing in it affects the game.
import browser
import math { pi }
import ../rules/event { Event }
import ../rules/game { Game, rattle_ticks }
import ../rules/lock { Lock }
import ../rules/slime { Slime, crawl_speed }
import ../rules/smell { Smell }
import ../rules/swimming { Helm }
import ../rules/ticks { tick_seconds }
import ../rules/vector { Vector }
import ./brass
import ./doors
import ./face { Face, Mood }
import ./fixtures
import ./ink { Pen }
import ./jars
import ./jelly
import ./lures
import ./motes { Motes }
import ./rats
import ./sparks { Sparks }
import ./thought { Thought }
import ./wisps

const smear_length = 26

// Some events play out for this long after they've happened.
const antic_seconds = 0.7

data Antic { event: Event, began: F64 }

pub type Scene {
  // This is the game's slime until the game ends, and then it carries on by itself.
  slime: Slime,
  face: Face = Face(),
  thought: Thought = Thought(),
  motes: Motes = Motes(),
  sparks: Sparks = Sparks(),
  antics: List<Antic> = [],
  // Where the slime has been lately, oldest first.
  smear: List<Vector> = [],
  seconds: F64 = 0.0,
  pub readonly seconds_since_end: F64 = 0.0,
}

pub fn Scene.new(game: Game) -> Scene {
  var scene = Scene { slime: game.belly.slime }
  scene.place_thought(game)
  scene
}

// Moves on by a tick, in which these events happened.
pub fn Scene.advance(edit self, game: Game, helm: Helm, events: [Event]) {
  @seconds += tick_seconds
  if game.fate is :swallowed {
    @slime = game.belly.slime
    if helm.stroke != :drift and game.ticks % 5 == 0 {
      wake = game.pose().along(-24.0 * helm.stroke.speed)
      @sparks.burst(wake, 1, 0.5, "205 255 200")
    }
  } else {
    @seconds_since_end += tick_seconds
  }

  if game.fate is :unlocked(lock) { @slink_away(game, lock) }
  @antics.retain(antic => @seconds - antic.began < antic_seconds)
  for event in events {
    @splash(event)
    @antics.push(Antic { event, began: @seconds })
  }

  @face.advance(game.floor, @slime)
  @place_thought(game)
  @motes.advance(@slime)
  @sparks.advance()
  if (@smear.last()?.distance_to(@slime.heart) else 99.0) > 16.0 { @smear.push(@slime.heart) }
  if @smear.size > smear_length { _ = @smear.remove(0) }
}

fn Scene.place_thought(edit self, game: Game) {
  @thought.advance(@slime.heart, @slime.heart + @face.offset, game.locks, @seconds)
}

fn Scene.slink_away(edit self, game: Game, lock: Lock) {
  speed = if @seconds_since_end < 2.0 { crawl_speed * 1.5 } else { 0.0 }
  @slime.crawl(game.floor, (lock.inward.across() - lock.inward) * speed)
  @slime.skin.ooze(game.floor, @slime.heart, game.seconds() + @seconds_since_end)
}

fn Scene.splash(edit self, event: Event) {
  match event {
    :poked(spot) => @sparks.burst(spot, 12, 2.6, "180 255 120")
    :ate(place) => @sparks.burst(place, 14, 2.2, "255 230 160")
    :cracked(place) => @sparks.burst(place, 20, 3.6, "200 240 255")
    :stole(place) => @sparks.burst(place, 12, 1.8, "200 185 175")
    :dropped(place) => @sparks.burst(place, 16, 3.0, "255 240 130")
    :jammed(gap) => @sparks.burst(gap.center, 14, 3.0, "180 255 120")
    :gate_opened(gate) => for cell in gate { @sparks.burst(cell.center(), 12, 3.0, "200 200 230") }
    :recut(anvil) => @sparks.burst(anvil.place, 24, 4.5, "255 190 90")
    :took_gem(place) => @sparks.burst(place, 24, 3.5, "150 220 255")
    :refused(lock) => @sparks.burst(lock.mouth, 10, 2.6, "255 110 110")
    :unlocked(lock) => @sparks.burst(lock.mouth, 70, 7.0, "255 220 120")
    :squared | :drained => {}
  }
}

pub fn Scene.draw(self, pen: Pen, game: Game) {
  @draw_smear(pen)
  if game.winch is some(winch) { fixtures.draw_winch(pen, winch) }
  for anvil in game.anvils { fixtures.draw_anvil(pen, anvil) }
  if game.gem is some(place) { fixtures.draw_gem(pen, place, @seconds) }
  @draw_smells(pen, game)
  for lock in game.locks { @draw_door(pen, game, lock) }

  match game.fate {
    :swallowed => {
      @draw_slime(pen, game)
      for lock in game.locks { doors.draw_guide(pen, lock, game.pose(), @seconds) }
      if game.craving() is some(smell) { @thought.draw(pen, smell.lure) }
      draw_key(pen, game)
    }
    :unlocked(lock) => {
      @draw_slime(pen, game)
      @draw_docking(pen, game, lock)
    }
    :drained(drain) => @draw_draining(pen, game, drain)
  }

  if game.winch is some(winch) { fixtures.draw_progress(pen, winch, game.floor) }
  for rat in game.rats.filter(rat => rat.is_dazed()) { rats.draw_stars(pen, rat, @seconds) }
  for antic in @antics {
    draw_antic(pen, antic.event, (@seconds - antic.began) / antic_seconds)
  }

  @sparks.draw(pen)
}

fn draw_antic(pen: Pen, event: Event, progress: F64) {
  match event {
    :cracked(place) => ink.placed(pen, place, 0.0, 1.0, () => jars.draw_shattering(pen, progress))
    :dropped(place) => rats.draw_ring(pen, place, progress, "255 240 130")
    :stole(place) => rats.draw_ring(pen, place, 1.0 - progress, "255 130 130")
    else => {}
  }
}

fn Scene.draw_smear(self, pen: Pen) {
  for start in 0..@smear.size by 4 {
    ink.line(pen, @smear[start..], 42.0, "rgb(110 230 110 / 0.016)")
  }
}

fn Scene.draw_smells(self, pen: Pen, game: Game) {
  if game.fate is :swallowed and game.craving() is some(smell) {
    wisps.draw_trail(pen, game, smell, @seconds)
  }

  for smell in game.smells {
    match smell.keeping {
      :loose => @draw_lure(pen, smell, smell.place, 1.0)
      :sealed => ink.placed(pen, smell.place, 0.0, 1.0, () => jars.draw(pen, smell.lure))
      :carried(_) => {}
    }
  }

  // The rats run over whatever is on the floor, and hold their own food up.
  for rat in game.rats { rats.draw(pen, rat) }
  for smell in game.smells {
    :carried(number) = smell.keeping else continue
    @draw_lure(pen, smell, rats.mouth_of(game.rats[number]), 0.65)
  }
}

fn Scene.draw_lure(self, pen: Pen, smell: Smell, place: Vector, scale: F64) {
  left = F64(smell.bites_left) / F64(smell.lure.bites)
  ink.glow(pen, place, 75.0, lures.aroma(smell.lure), 0.16)
  ink.placed(pen, place, 0.0, scale * (0.3 + 0.8 * left), () => lures.draw(pen, smell.lure))
  wisps.draw_fumes(pen, smell.lure, place, @seconds)
}

fn Scene.draw_door(self, pen: Pen, game: Game, lock: Lock) {
  opened = if game.fate == :unlocked(lock) { ink.ease(@seconds_since_end, 0.9, 1.6) } else { 0.0 }
  var shake = 0.0
  if game.fate is :swallowed and game.rebuff() is some(rebuff) and rebuff.lock == lock {
    age = F64(game.ticks - rebuff.tick)
    shake = doors.widest_shake * age.sin() * max(0.0, 1.0 - 2.0 * age / F64(rattle_ticks))
  }

  doors.draw(pen, lock, opened, shake)
}

fn Scene.draw_slime(self, pen: Pen, game: Game) {
  jelly.draw_body(pen, @slime)
  pen.save()
  jelly.trace_skin(pen, @slime.skin)
  pen.clip()
  @motes.draw(pen, @slime)
  jelly.draw_shine(pen, @slime.skin)
  @face.draw(pen, @slime.heart, mood_in(game), @seconds)
  pen.restore()
}

fn mood_in(game: Game) -> Mood {
  if game.ticks == 0 { return :asleep }
  if game.fate is not :swallowed { return :surprised }
  if game.jam is not none { return :straining }
  if game.urge() is :flee(_) { return :tickled }
  if game.meal() is none { :calm } else { :chewing }
}

fn draw_key(pen: Pen, game: Game) {
  ink.glow(pen, game.pose().center, 60.0, "255 220 120", 0.16)
  ink.placed(pen, game.pose().center, game.pose().angle, 1.0, () => brass.draw_key(pen, game.teeth))
}

// The key slides home, and then turns over once.
fn Scene.draw_docking(self, pen: Pen, game: Game, lock: Lock) {
  (from, to) = (game.pose(), doors.seated_pose(lock))
  straightened = ink.ease(@seconds_since_end, 0.0, 0.2)
  angle = from.angle + from.facing().angle_to(to.facing()) * straightened
  center = from.center.mix(to.center, ink.ease(@seconds_since_end, 0.0, 0.45))
  ink.placed(pen, center, angle, 1.0, () => {
    pen.scale(1, (2.0 * pi * ink.ease(@seconds_since_end, 0.5, 1.1)).cos())
    brass.draw_key(pen, game.teeth)
  })
}

// The slime swirls away with the key still in it.
fn Scene.draw_draining(self, pen: Pen, game: Game, drain: Vector) {
  gone = ink.ease(@seconds_since_end, 0.0, 1.4)
  if gone >= 1.0 { return }
  ink.placed(pen, drain, gone * gone * 9.0, 1.0 - gone, () => {
    pen.translate(-drain.x, -drain.y)
    @draw_slime(pen, game)
    draw_key(pen, game)
  })
}
