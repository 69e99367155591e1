import site
import widgets/toasts
import ./page/captions { Captions }
import ./page/controls { Controls }
import ./page/cutting_table { CuttingTable }
import ./page/sharing { ShareButton }
import ./page/stage { SeatPicker, Stage }
import ./page/workroom { Workroom }

const config = site.Config { wasm: ["site/src/twirler"] }

view Page() {
  <main class="studio dark">
    <div class="theater">
      <header>
        <hgroup>
          <h1>"The Twirling Skirt"</h1>
          <p>"Swipe across the stage to spin it. Press on it to stop it dead."</p>
        </hgroup>
        <div class="row"><SeatPicker/><ShareButton/></div>
      </header>
      <Stage/>
      <Captions/>
      <Controls/>
    </div>
    <Workroom/>
    <CuttingTable/>
    <toasts.ToastList/>
  </main>
}
