// Short bursts of droplets and glitter.
import browser
import math { tau }
import random
import ../rules/vector { Vector }
import ./ink { Pen }

const lifetime_ticks = 42

data Spark { place: Vector, velocity: Vector, size: F64, rgb: Text, age: Int = 0 }

pub type Sparks { all: List<Spark> = [], dice: random.Rng = random.new(5) }

pub fn Sparks.new() -> Sparks { Sparks {} }

pub fn Sparks.burst(edit self, place: Vector, count: Int, speed: F64, rgb: Str) {
  for _ in 0..count {
    velocity = Vector.toward(@dice.float() * tau) * (speed * (0.3 + @dice.float()))
    spark = Spark { place, velocity, size: 2.0 + @dice.float() * 3.0, rgb }
    @all.push(spark)
  }
}

pub fn Sparks.advance(edit self) {
  for edit spark in @all {
    spark.place += spark.velocity
    spark.velocity *= 0.93
    spark.age += 1
  }

  @all.retain(spark => spark.age < lifetime_ticks)
}

pub fn Sparks.draw(self, pen: Pen) {
  for spark in @all {
    left = 1.0 - F64(spark.age) / F64(lifetime_ticks)
    ink.disc(pen, spark.place, spark.size * left, "rgb({spark.rgb} / {min(1.0, 2.0 * left)})")
  }
}
