import widgets/dialog
import widgets/tabs
import widgets/toasts
import widgets/tooltips
import ./playback
import ./rules/spots { Spot }
import ./scores
import ./setup
import ./sharing
import ./views/controls { Controls }
import ./views/debrief { Debrief }
import ./views/pitch { AimingPitch, LivePitch }
import ./views/record { KickLog, Tally }
import ./views/replay { Replay }
import ./views/stars { Challenges, StarCount }

claim before scores.erase() { dialog.confirm returned true }

live replayed = if playback.phase == :replaying { playback.report } else { none }

view Page() {
  task open_link { sharing.open_link() }

  <main class="dark">
    <header>
      <hgroup>
        <h1>"What the " <em>"Keeper"</em> " Saw"</h1>
        <p>"She can only save what she sees. Hide the ball, then bend it."</p>
      </hgroup>
      <Tally/>
    </header>
    <SpotTabs/>
    <tabs.Panel id="spots" class="match">
      <Stage/>
      <aside>
        if @replayed is some(report) { <Debrief report={report}/> } else { <Controls/> }
      </aside>
    </tabs.Panel>
    <KickLog/>
    <dialog.ConfirmDialog/>
    <toasts.ToastList/>
    <tooltips.Tooltips/>
  </main>
}

view Stage() {
  <div id="stage" class="stage {playback.phase.name}">
    if @replayed is some(report) {
      <Replay report={report}/>
    } else if playback.phase == :kicking {
      <LivePitch/>
    } else {
      <AimingPitch/>
      <Challenges spot={setup.shot.spot}/>
    }
    if playback.phase != :setting_up {
      match playback.source {
        :taken => {}
        :recorded(number) => <p class="source">"Your kick {number}"</p>
        :coach => <p class="source">"The coach's kick"</p>
        :shared => <p class="source">"A shared kick"</p>
      }
    }
  </div>
}

view SpotTabs() {
  <tabs.Tabs
    id="spots"
    aria-label="Free kicks"
    items={Spot.all}
    selected={setup.shot.spot}
    on.select={
      playback.back_to_setup()
      setup.go_to(value)
    }
  >
    view label(spot) {
      <span>{spot.title}</span>
      <StarCount spot={spot}/>
    }
  </tabs.Tabs>
}
