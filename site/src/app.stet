import extra/zoomable { Zoomable }
import widgets/dialog
import widgets/tooltips
import ./panel/briefing { Briefing }
import ./panel/controls { Controls }
import ./picture/scene { Scene }
import ./session

view Page() {
  <main class="dark game" style.--tick="{session.tick_time.ms()}ms">
    <div class="stage">
      <Zoomable label="The house" fills={true} most={3.0}><Scene game={session.game}/></Zoomable>
    </div>
    <aside>
      <header><h1>"Doors, Stairs and Smoke"</h1></header>
      match session.phase {
        :briefing => <Briefing/>
        :playing | :over => <Controls/>
      }
    </aside>
    <dialog.ConfirmDialog/>
    <tooltips.Tooltips/>
  </main>
}
