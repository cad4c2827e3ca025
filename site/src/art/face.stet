// The slime's face, and the bubble that shows what it's thinking of.
import browser
import ../rules/floor { Floor }
import ../rules/plan { Lure }
import ../rules/slime { Slime }
import ../rules/vector { Vector }
import ./ink { Pen, at }
import ./lures

pub type Mood = asleep | calm | chewing | tickled | straining | surprised

const dark = "#0c2a17"

// The face floats near the top of the slime, and `gaze` is where its eyes are turned.
pub type Face { pub readonly offset: Vector = at(0.0, -48.0), gaze: Vector = Vector {} }

pub fn Face.new() -> Face { Face {} }

pub fn Face.advance(edit self, floor: Floor, slime: Slime) {
  @gaze = @gaze.mix(slime.velocity.limited_to(0.6) / 0.6, 0.08)

  // Walls push the face down toward the heart.
  perch = at(0.0, -48.0) + @gaze * 16.0
  choices = [1.0, 0.75, 0.5, 0.25].map(part => perch * part)
  goal = choices.first_where(it => floor.is_clear(slime.heart, slime.heart + it, 26.0))
  @offset = @offset.mix(goal else Vector {}, 0.1)
}

pub fn Face.draw(self, pen: Pen, heart: Vector, mood: Mood, seconds: F64) {
  is_blinking = seconds.floor_mod(3.7) > 3.57
  ink.placed(pen, heart + @offset, @gaze.x * 0.12, 1.0, () => {
    for side in [-1.0, 1.0] {
      eye = at(side * 17.0, 0.0)
      ink.oval(pen, eye + at(side * 11.0, 14.0), 7.0, 4.0, "rgb(255 150 150 / 0.3)")
      if mood is :tickled | :straining {
        squint = [eye + at(side * 6.0, -6.0), eye - at(side * 6.0, 0.0), eye + at(side * 6.0, 6.0)]
        ink.line(pen, squint, 3.6, dark)
      } else if mood == :asleep {
        ink.line(pen, [eye + at(-8.0, 1.0), eye + at(0.0, 5.0), eye + at(8.0, 1.0)], 3.6, dark)
      } else if mood == :chewing or is_blinking {
        ink.line(pen, [eye + at(-7.0, 3.0), eye + at(0.0, -3.0), eye + at(7.0, 3.0)], 3.6, dark)
      } else {
        open_eye(pen, eye, @gaze, if mood == :surprised { 3.5 } else { 6.0 })
      }
    }

    mouth(pen, mood, seconds)
  })
}

fn open_eye(pen: Pen, eye: Vector, gaze: Vector, pupil: F64) {
  ink.oval(pen, eye, 10.5, 12.0, "#f6ffe9")
  ink.disc(pen, eye + gaze * 4.0, pupil, dark)
  ink.disc(pen, eye + gaze * 4.0 - at(pupil, pupil) * 0.35, pupil * 0.3, "white")
}

fn mouth(pen: Pen, mood: Mood, seconds: F64) {
  middle = at(0.0, 18.0)
  match mood {
    :calm =>
      ink.line(pen, [at(-6.0, 16.0), at(-2.5, 19.0), at(2.5, 19.0), at(6.0, 16.0)], 2.8, dark)
    :asleep => ink.disc(pen, middle, 3.0 + (seconds * 2.0).sin(), dark)
    :chewing => ink.oval(pen, middle, 7.0, 4.0 + 3.0 * (seconds * 14.0).sin(), dark)
    :tickled => ink.oval(pen, middle, 9.0, 7.0 + (seconds * 30.0).sin(), dark)
    :surprised => ink.oval(pen, middle + at(0.0, 2.0), 4.5, 6.0, dark)
    :straining => {
      zigzag = List.filled_by(5, i => middle + at(F64(i - 2) * 5.0, F64(i % 2) * 4.0 - 2.0))
      ink.line(pen, zigzag, 2.6, dark)
    }
  }
}

pub fn draw_thought(pen: Pen, heart: Vector, lure: Lure, seconds: F64) {
  bubble = heart + at(-92.0, -98.0 + 3.0 * (seconds * 2.2).sin())
  paper = "rgb(240 238 255 / 0.92)"
  ink.disc(pen, bubble + at(30.0, 31.0), 3.5, paper)
  ink.disc(pen, bubble + at(21.0, 22.0), 5.5, paper)
  ink.disc(pen, bubble, 22.0, paper)
  ink.placed(pen, bubble, 0.0, if lure == :drain { 0.5 } else { 0.72 }, () => lures.draw(pen, lure))
}
