import icons { Icon }
import storage
import widgets/dialog
import widgets/shortcuts
import widgets/tabs
import widgets/toasts
import widgets/tooltips
import ./matches
import ./playback
import ./scores
import ./setup
import ./sharing
import ./sound
import ./views/controls { Controls }
import ./views/debrief { Debrief }
import ./views/help { Help, commands }
import ./views/pitch { AimingPitch, LivePitch }
import ./views/record { KickLog, Tally }
import ./views/replay { Replay }
import ./views/scoreboard { ModeSwitch, Scoreboard }
import ./views/spot_tabs { SpotTabs }
import ./views/stars { Challenges }

// THE GUARD ON SAVED KICKS
//
// A saved kick goes only when the player says yes to erasing it. Kicks are saved in two ways, both
// by scores.stet. Each of today's is a file, and earlier versions kept one list, in the slot
// "scorebook". The guard has four parts. Its claims are here, since only here do they cover the
// whole page.

// 1. Erasing takes a yes, and only "Start over" asks for one. It also forgets which matches have
// begun, since their numbers start again.
claim before scores.erase() { dialog.confirm returned true }
claim never uses scores.erase except [record.ask_to_erase]
claim before matches.forget() { dialog.confirm returned true }

// 2. Only these functions write to the browser's storage. Files are let off, since
// `storage.records` also writes those by itself, and so no claim can list their writers.
claim never uses Storage.set except [
  Storage.set_file,
  scores.erase,
  sound.toggle,
  matches.begin_next,
  matches.forget,
]

// 3. Files are guarded by two lines in package.stet instead. One lets only scores.stet write or
// remove a file, and the other lists what the rest of the page may use there. Each function on that
// list but `erase` has a claim of its own, that it writes nothing or only adds a kick under a new
// key. So give any new one such a claim before you list it. Nothing would check a task in
// scores.stet, so don't add one.

// 4. Of the writers in part 2, only `erase` may touch the old list. The prover can't tell which key
// a slot saves under, so no second slot may have that key either. These claims can't ask who is
// calling, but only what has been called. So each lets the right code off by a private function
// that nothing else calls: `old_list_keys` for `erase`, and `empty_old_list` for the list's slot.
// They miss `Storage.set_if_unchanged`, so old_records.tests tries "New match" and "Mute" too.
claim before Storage.set(_, key, _) { key != "scorebook" or scores.old_list_keys called }
claim before storage.slot(key) { key != "scorebook" or scores.empty_old_list called }

// WHAT GETS INTO THE RECORD

// Only taking a kick adds to the record.
claim never uses scores.record_in_secret except [playback.take_kick]

// A kick that's shown as just taken has been handed to the record first.
claim before playback.show(shown, from) {
  from != :taken
    or any scores.record_in_secret(recorded, _) returned _ { identical(recorded, shown) }
}

live replayed = if playback.phase == :replaying { playback.report } else { none }

var is_showing_help = false
var listener = shortcuts.Listener()

fn hear_key(event: KeyEvent) {
  if event.repeat { return }
  shortcut = @listener.press(event, commands) else return
  sound.wake()
  match (shortcut, playback.phase) {
    (:kick, :setting_up) => playback.take_kick()
    (:kick, :replaying) => playback.back_to_setup()
    (:line_up, :setting_up) => setup.line_up_screen()
    (:play, :replaying) => playback.toggle_replay()
    (:coach, :setting_up | :replaying) => playback.watch_coach()
    (:help, _) => @is_showing_help = true
    else => {}
  }
}

view Page() {
  task open_link { sharing.open_link() }

  <main class="dark" on.keydown={hear_key(event)} on.click={sound.wake()}>
    <header>
      <hgroup>
        <h1>"What the " <em>"Keeper"</em> " Saw"</h1>
        <p>"She can only save what she sees. Hide the ball, then bend it."</p>
      </hgroup>
      <Tally/>
      <button
        class="ghost icon"
        aria-label="Mute"
        data-tip="Mute"
        aria-pressed={sound.is_muted}
        on.click={sound.toggle()}
      >
        <Icon name={if sound.is_muted { icons.volume_x } else { icons.volume_2 }}/>
      </button>
      <button
        class="ghost icon"
        aria-label="How to play"
        data-tip="How to play"
        on.click={@is_showing_help = true}
      >
        <Icon name={icons.circle_question_mark}/>
      </button>
    </header>
    <div class="choices"><ModeSwitch/><SpotTabs/></div>
    <tabs.Panel id="spots" class="play-area">
      <Stage/>
      <aside tabindex="-1">
        if @replayed is some(report) { <Debrief report={report}/> } else { <Controls/> }
      </aside>
    </tabs.Panel>
    <KickLog/>
    if @is_showing_help { <Help on.close={@is_showing_help = false}/> }
    <dialog.ConfirmDialog/>
    <toasts.ToastList/>
    <tooltips.Tooltips/>
  </main>
}

view Stage() {
  <div id="stage" class="stage {playback.phase.name}">
    if setup.is_in_match { <Scoreboard current={setup.current_match}/> }
    if @replayed is some(report) {
      <Replay report={report}/>
    } else if playback.phase == :kicking {
      <LivePitch/>
    } else {
      <AimingPitch/>
      if not setup.is_in_match { <Challenges spot={setup.shot.spot}/> }
    }
    if playback.phase != :setting_up {
      match playback.source {
        :taken => {}
        :recorded(entry) => <p class="source">"Your kick {entry.number}"</p>
        :coach => <p class="source">"The coach's kick"</p>
        :shared => <p class="source">"A shared kick"</p>
      }
    }
  </div>
}
