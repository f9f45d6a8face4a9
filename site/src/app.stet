import ./views/plan { Plan }
import ./views/stage { Stage }
import ./views/tray { Tray }

view Page() {
  <div class="page dark">
    <header><h1>"The Block of Dice"</h1></header>
    <main>
      <div class="scene">
        <div class="stage"><Stage/></div>
        <div class="map"><Plan/></div>
      </div>
      <div class="shelf"><Tray/></div>
    </main>
  </div>
}
