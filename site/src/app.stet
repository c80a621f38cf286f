import extra/zoomable { Zoomable }
import widgets/dialog
import widgets/tooltips
import ./panel/briefing { Briefing }
import ./panel/controls { Controls }
import ./picture/scene { Scene }
import ./session
import ./replay
import ./panel/debrief { Debrief }
import ./picture/aftermath
import ./picture/preview { Preview }
import ./panel/radio { Radio }
import ./panel/roll_call { RollCall }
import ./picture/pins { Pins }
import ./panel/crew_board { CrewBoard }
import ./command
import ./picture/targets { Targets }
import ./panel/order_menu { OrderMenu }

view Page() {
  <main class="dark game" style.--tick="{session.tick_time.ms()}ms">
    <Stage/>
    <aside>
      <header><h1>"Doors, Stairs and Smoke"</h1></header>
      match session.phase {
        :briefing => <Briefing/>
        :playing => {
          <Controls/>
          <CrewBoard/>
          <RollCall/>
          <Radio/>
        }
        :over => <Debrief/>
      }
    </aside>
    if command.target is some(target) { <OrderMenu target={target}/> }
    <dialog.ConfirmDialog/>
    <tooltips.Tooltips/>
  </main>
}

view Stage() {
  <div class="stage">
    <Zoomable label="The house" fills={true} most={3.0}>
      <Scene game={replay.shown}>
        view behind_people() {
          if session.phase == :over {
            <aftermath.RoomMarks building={replay.shown.building}/>
            <aftermath.Paths roll={replay.shown.roll} highlighted={debrief.highlighted}/>
          }
        }
        if session.phase != :over {
          <Preview changes={command.changes} route={command.route}/>
          <Pins game={session.game}/>
          <Targets chosen={command.target} on.choose={command.point_at(value)}/>
        }
      </Scene>
    </Zoomable>
  </div>
}
