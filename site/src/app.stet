import widgets/tooltips
import ./views/hand { Hand }
import ./views/net { Net }
import ./views/plan { Plan }
import ./views/stage { Stage }
import ./views/status { Status }
import ./views/toolbar { Toolbar }
import ./views/tray { Tray }
import ./views/view_buttons { ViewButtons }
import ./views/walls { Walls }

view Page() {
  <div class="page dark">
    <header>
      <h1>"The Block of Dice"</h1>
      <Toolbar/>
    </header>
    <main>
      <div class="totals"><Walls/></div>
      <div class="scene">
        <div class="stage"><Stage/></div>
        <div class="map"><Plan/></div>
        <div class="view-buttons"><ViewButtons/></div>
        <div class="advice"><Status/></div>
      </div>
      <div class="shelf"><Tray/></div>
      <aside aria-label="The chosen die and slot"><Hand/><Net/></aside>
    </main>
    <tooltips.Tooltips/>
  </div>
}
