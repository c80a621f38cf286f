// The cutaway, from the back to the front.
import ../rules/game { Game }
import ./layout
import ./scenery

pub view Scene(game: Game) {
  <svg class="scene" viewBox={layout.view_box} role="group" aria-label="The house, cut away">
    <scenery.Night/>
    <scenery.Interior/>
    <scenery.Structure/>
  </svg>
}
