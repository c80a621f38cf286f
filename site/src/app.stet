import browser
import icons { Icon }
import extra/zoomable { Zoom, Zoomable }
import widgets/dialog
import widgets/tooltips
import ./command
import ./keys
import ./panel/briefing { Briefing }
import ./panel/controls { Controls }
import ./panel/crew_board { CrewBoard }
import ./panel/debrief { Debrief }
import ./panel/help { Help }
import ./panel/order_menu { OrderMenu }
import ./panel/radio { Radio }
import ./panel/roll_call { RollCall }
import ./picture/aftermath
import ./picture/layout { Point }
import ./picture/pins { Pins }
import ./picture/preview { Preview }
import ./picture/scene { Scene }
import ./picture/targets { Targets }
import ./replay
import ./session

view Page() {
  <main on.keydown={keys.press(event)} class="dark game" style.--tick="{session.tick_time.ms()}ms">
    <Stage/>
    // Each phase starts at the top, or a briefing that was scrolled would leave the clock hidden.
    <aside key={session.phase}>
      <Masthead/>
      match session.phase {
        :briefing => <Briefing/>
        :playing => {
          <Controls/>
          <CrewBoard/>
          <RollCall/>
          <Radio/>
        }
        :over => <Debrief/>
      }
    </aside>
    if command.target is some(target) { <OrderMenu target={target}/> }
    <dialog.ConfirmDialog/>
    <tooltips.Tooltips/>
  </main>
}

view Masthead() {
  var shows_help = false

  fn open_help() {
    if session.phase == :playing { session.pause() }
    @shows_help = true
  }

  <header>
    <h1>"Doors, Stairs and Smoke"</h1>
    <button
      class="icon ghost"
      aria-label="How to play"
      data-tip="How to play"
      on.click={open_help()}
    >
      <Icon name={icons.circle_question_mark}/>
    </button>
  </header>
  if @shows_help { <Help on.close={@shows_help = false}/> }
}

view Stage() {
  var zoom = Zoom()

  // Zoomed in, this keeps the keyboard's focus in view. The picture stops at its edges.
  fn look_at(point: Point) {
    stage = document.get_element_by_id("stage") else panic("the stage is always drawn")
    frame = stage.get_bounding_client_rect()
    middle = point.share_of_frame(frame.width, frame.height)
    (low, high) = (0.5 / @zoom.scale, 1.0 - 0.5 / @zoom.scale)
    @zoom = Zoom(scale: @zoom.scale, x: middle.x.clamp(low, high), y: middle.y.clamp(low, high))
  }

  <div id="stage" class="stage">
    <Zoomable label="The house" zoom={edit @zoom} fills={true} most={3.0}>
      <Scene game={replay.shown}>
        view behind_people() {
          if session.phase == :over {
            <aftermath.RoomMarks building={replay.shown.building}/>
            <aftermath.Paths roll={replay.shown.roll} highlighted={debrief.highlighted}/>
          }
        }
        if session.phase != :over {
          <Preview changes={command.changes} route={command.route}/>
          <Pins game={session.game}/>
          <Targets
            served={session.game.building.engine_ladder.serving}
            chosen={command.target}
            on.choose={command.point_at(value)}
            on.move={look_at(value)}
          />
        }
      </Scene>
    </Zoomable>
    <div class="stage-edge"></div>
    if session.phase == :playing and session.is_paused {
      <p class="paused">"Paused. You can still give orders."</p>
    }
  </div>
}
