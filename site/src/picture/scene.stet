// The cutaway, from the back to the front.
import ../rules/game { Game }
import ./doorways { Doorways }
import ./flames
import ./haze
import ./layout
import ./scenery

pub view Scene(game: Game) {
  <svg class="scene" viewBox={layout.view_box} role="group" aria-label="The house, cut away">
    <scenery.Night/>
    <scenery.Interior/>
    <flames.Damage building={game.building}/>
    <haze.Layers building={game.building}/>
    <flames.Flames building={game.building}/>
    <scenery.Structure/>
    <Doorways building={game.building}/>
    <haze.Streams building={game.building}/>
  </svg>
}
