import ./picture/scene { Scene }
import ./rules/game { Game }

view Page() {
  <main class="dark"><Scene game={Game(:chip_pan)}/></main>
}
