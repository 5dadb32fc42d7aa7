// A console for a campus heating plant. The rules are in rules/, and the state is in console.stet.
import widgets/dialog
import widgets/toasts
import widgets/tooltips
import ./console
import ./keys
import ./views/advice { Advice }
import ./views/balance { Balance }
import ./views/building_table { BuildingTable }
import ./views/controls { Controls }
import ./views/figures { Figures }
import ./views/help { Help }
import ./views/panorama { Panorama }
import ./views/report { Report }
import ./views/surprises { Surprises }
import ./views/timeline { Timeline }
import ./views/top_bar { TopBar }

view Page() {
  <main class="console dark" on.keydown={keys.press(event)}>
    <TopBar/>
    <div class="desk">
      <div class="screens">
        <Figures/>
        <Panorama/>
        <Timeline/>
      </div>
      <div class="sidebar">
        <Advice/>
        <Controls/>
      </div>
    </div>
    <div class="details">
      <BuildingTable/>
      <Balance/>
      <Surprises/>
    </div>
    if console.is_report_open { <Report/> }
    if console.is_help_open { <Help/> }
    <dialog.ConfirmDialog/>
    <toasts.ToastList/>
    <tooltips.Tooltips/>
  </main>
}
