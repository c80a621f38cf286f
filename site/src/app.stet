import ./picture/scene { Scene }
import ./session

view Page() {
  <main class="dark"><Scene game={session.game}/></main>
}
