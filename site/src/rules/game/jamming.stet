// A crosswise key that holds the slime in a gap.
part of game

// A jammed slime bounces, so a jam begins when it strains and goes on while the key is caught.
fn Game.note_jam(edit self, edit events: List<Event>) {
  require @fate is :swallowed

  claim identical(self, Game { ..old self, jam: @jam })
  claim tells_of_win(events) == old tells_of_win(events)

  if @jam is some(gap) and @belly.is_caught_in(gap) { return }
  @jam = @belly.jam(@gaps)
  if @jam is some(gap) { events.push(:jammed(gap)) }
}
