// The cutaway, from the back to the front. Its children are drawn over it all.
import ../rules/game { Game }
import ./brigade
import ./doorways { Doorways }
import ./flames
import ./haze
import ./layout
import ./residents { Residents }
import ./scenery

pub view Scene(game: Game, behind_people: view(), children: view()) {
  <div class="scene">
    <svg viewBox={layout.view_box} aria-hidden="true">
      <scenery.Night/>
      <scenery.Interior/>
    </svg>
    <svg class="moving" viewBox={layout.view_box} role="group" aria-label="The house, cut away">
      <flames.Damage building={game.building}/>
      <haze.Layers building={game.building}/>
      <flames.Flames building={game.building}/>
      <scenery.Structure/>
      <Doorways building={game.building}/>
      <haze.Streams building={game.building}/>
      <brigade.HoseLine hose={game.building.doors.hose} crew={game.crew}/>
      <brigade.RaisedEngineLadder ladder={game.building.engine_ladder}/>
      <brigade.Engine
        spare={game.building.doors.hose.spare}
        is_ladder_out={game.building.engine_ladder.is_out()}
      />
      behind_people()
      <Residents roll={game.roll}/>
      <brigade.Firefighters crew={game.crew}/>
      children()
    </svg>
  </div>
}
