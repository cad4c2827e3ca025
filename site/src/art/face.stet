// The slime's face.
import browser
import ../rules/floor { Floor }
import ../rules/skin { Skin }
import ../rules/slime { Slime }
import ../rules/vector { Vector }
import ./ink { Pen, at }

pub type Mood = asleep | calm | chewing | tickled | straining | surprised

const dark = "#0c2a17"

// At its full size, all of the face is within this far of its middle.
const radius = 38.0

// The face floats near the top of the slime.
pub type Face {
  // Where its middle is from the heart, and its share of its full size.
  pub readonly offset: Vector = at(0.0, -40.0),
  pub readonly scale: F64 = 1.0,
  // Where its eyes are turned.
  gaze: Vector = Vector {},
}

pub fn Face.new() -> Face { Face {} }

pub fn Face.advance(edit self, floor: Floor, slime: Slime) {
  @gaze = @gaze.mix(slime.velocity.limited_to(0.6) / 0.6, 0.08)

  // Walls push the face down toward the heart.
  perch = at(0.0, -40.0) + @gaze * 16.0
  choices = [1.0, 0.75, 0.5, 0.25].map(part => perch * part)
  goal = choices.first_where(it => floor.is_clear(slime.heart, slime.heart + it, 4.0))

  // Where moving can't make enough room, as in a gap, the face shrinks.
  middle = away_from(slime.skin, slime.heart + @offset.mix(goal else Vector {}, 0.1))
  @offset = middle - slime.heart
  @scale = min(room_at(slime.skin, middle) / radius, 1.0)
}

// Any skin that's too near a face at this spot pushes it away, and the nearest pushes hardest.
fn away_from(skin: Skin, start: Vector) -> Vector {
  var spot = start

  // More rounds would hold the face back at a gap, and then shoot it through.
  for _ in 0..2 {
    var push = Vector {}, weight = 1.0
    for point in skin.points {
      overlap = max(0.0, radius + 5.0 - point.distance_to(spot))
      push += (spot - point).unit() * (overlap * overlap)
      weight += overlap
    }

    spot += push * (0.5 / weight)
  }

  spot
}

// The radius of the largest circle at this spot that's all jelly.
fn room_at(skin: Skin, spot: Vector) -> F64 {
  if not skin.surrounds(spot) { return 0.0 }
  var room = radius
  for i, point in skin.points {
    room = min(room, spot.distance_to_segment(point, skin.point(i + 1)))
  }

  room
}

pub fn Face.draw(self, pen: Pen, heart: Vector, mood: Mood, seconds: F64) {
  is_blinking = seconds.floor_mod(3.7) > 3.57
  ink.placed(pen, heart + @offset, @gaze.x * 0.12, @scale, () => {
    // The eyes are this far above the middle.
    pen.translate(0, -8)
    for side in [-1.0, 1.0] {
      eye = at(side * 17.0, 0.0)
      ink.oval(pen, eye + at(side * 11.0, 14.0), 7.0, 4.0, "rgb(255 150 150 / 0.3)")
      if mood is :tickled | :straining {
        squint = [eye + at(side * 6.0, -6.0), eye - at(side * 6.0, 0.0), eye + at(side * 6.0, 6.0)]
        ink.line(pen, squint, 3.6, dark)
      } else if mood == :asleep {
        ink.line(pen, [eye + at(-8.0, 1.0), eye + at(0.0, 5.0), eye + at(8.0, 1.0)], 3.6, dark)
      } else if mood == :chewing or is_blinking {
        ink.line(pen, [eye + at(-7.0, 3.0), eye + at(0.0, -3.0), eye + at(7.0, 3.0)], 3.6, dark)
      } else {
        open_eye(pen, eye, @gaze, if mood == :surprised { 3.5 } else { 6.0 })
      }
    }

    mouth(pen, mood, seconds)
  })
}

fn open_eye(pen: Pen, eye: Vector, gaze: Vector, pupil: F64) {
  ink.oval(pen, eye, 10.5, 12.0, "#f6ffe9")
  ink.disc(pen, eye + gaze * 4.0, pupil, dark)
  ink.disc(pen, eye + gaze * 4.0 - at(pupil, pupil) * 0.35, pupil * 0.3, "white")
}

fn mouth(pen: Pen, mood: Mood, seconds: F64) {
  middle = at(0.0, 18.0)
  match mood {
    :calm =>
      ink.line(pen, [at(-6.0, 16.0), at(-2.5, 19.0), at(2.5, 19.0), at(6.0, 16.0)], 2.8, dark)
    :asleep => ink.disc(pen, middle, 3.0 + (seconds * 2.0).sin(), dark)
    :chewing => ink.oval(pen, middle, 7.0, 4.0 + 3.0 * (seconds * 14.0).sin(), dark)
    :tickled => ink.oval(pen, middle, 9.0, 7.0 + (seconds * 30.0).sin(), dark)
    :surprised => ink.oval(pen, middle + at(0.0, 2.0), 4.5, 6.0, dark)
    :straining => {
      zigzag = List.filled_by(5, i => middle + at(F64(i - 2) * 5.0, F64(i % 2) * 4.0 - 2.0))
      ink.line(pen, zigzag, 2.6, dark)
    }
  }
}
