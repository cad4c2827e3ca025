// Puts a frame together, from the floor up.
import browser
import ../rules/game { Game }
import ./brass
import ./ink { Pen }
import ./jelly

pub fn draw(pen: Pen, game: Game) {
  slime = game.belly.slime
  jelly.draw_body(pen, slime)
  ink.placed(pen, game.pose().center, game.pose().angle, 1.0, () => brass.draw_key(pen, game.teeth))
  jelly.draw_shine(pen, slime.skin)
}
