// What the editor can do to a whole shoot.
part of app

// Opens the shoot's screen, or goes back from it.
pub fn App.toggle_shoot(edit self) {
  if @screen is :shoot { return @show(@came_from) }
  @go_to_shoot(match @screen {
    :pictures => @work.places[@picture].shoot
    else => @current_entry()?.shoot else 0
  })
}

// Does nothing past either end of the batch.
pub fn App.go_to_shoot(edit self, shoot: Int) {
  if not 0 <= shoot < @work.shoots.size { return }
  if @screen is not :shoot { @came_from = @screen }
  (@screen, @shoot, @tally) = (:shoot, shoot, 0)
  @tallies = @work.tallies(shoot)
  @notice.clear()
}
