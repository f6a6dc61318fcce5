import widgets/tabs
import ./playback
import ./rules/spots { Spot }
import ./setup
import ./views/controls { Controls }
import ./views/debrief { Debrief }
import ./views/pitch { AimingPitch, LivePitch }
import ./views/record { Tally }
import ./views/replay { Replay }
import ./views/stars { Challenges, StarCount }

view Page() {
  <main class="dark">
    <header>
      <hgroup>
        <h1>"What the " <em>"Keeper"</em> " Saw"</h1>
        <p>"She can only save what she sees. Hide the ball, then bend it."</p>
      </hgroup>
      <Tally/>
    </header>
    <SpotTabs/>
    <tabs.Panel id="spots" class="match">
      if playback.phase == :replaying and playback.report is some(report) {
        <div class="stage replay"><Replay report={report}/></div>
        <aside><Debrief report={report}/></aside>
      } else {
        <div class="stage">
          if playback.phase == :kicking {
            <LivePitch/>
          } else {
            <AimingPitch/>
            <Challenges spot={setup.shot.spot}/>
          }
        </div>
        <aside><Controls/></aside>
      }
    </tabs.Panel>
  </main>
}

view SpotTabs() {
  <tabs.Tabs
    id="spots"
    aria-label="Free kicks"
    items={Spot.all}
    selected={setup.shot.spot}
    on.select={
      playback.back_to_setup()
      setup.go_to(value)
    }
  >
    view label(spot) {
      <span>{spot.title}</span>
      <StarCount spot={spot}/>
    }
  </tabs.Tabs>
}
