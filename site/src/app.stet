import icons { Icon }
import site
import widgets/dialog
import widgets/tabs
import widgets/toasts
import ./beep { Beep, Loudspeaker }
import ./booth
import ./booth_keys
import ./listening
import ./navigation { Screen }
import ./player { BrowserPlayer, Player }
import ./rules/timecode
import ./screens/booth_screen { BoothScreen }
import ./screens/cuts_screen { CutsScreen }
import ./screens/order_screen { OrderScreen }
import ./screens/script_screen { ScriptScreen }
import ./session_store
import ./timekeeper
import ./wall_clock { ComputerClock, WallClock }

const config = site.Config { base: "./" }

with Beep = Loudspeaker {}, Player = BrowserPlayer {}, WallClock = ComputerClock {}

// Every time in the cut list is counted from a beep, so nothing else may sound one.
claim never uses Beep except [booth.start_recording]

// Only this checks that no recording is running.
claim never uses Player.start except [listening.play]

// Nothing can log a time that hasn't been checked for a jump.
claim never uses WallClock except [timekeeper.read_clocks]
claim never uses Clock.now except [ComputerClock.now]

view Page() {
  live is_in_booth = navigation.screen == :booth

  <div class.dark={@is_in_booth} on.keydown={if @is_in_booth { booth_keys.handle(event) }}>
    <header>
      <span class="wordmark"><Icon name={icons.mic_vocal}/>"Lesson Recording Prompter"</span>
      <tabs.Tabs
        id="screens"
        aria-label="Screens"
        items={Screen.all}
        selected={navigation.screen}
        on.select={navigation.show(value)}
      >
        view label(screen) { {screen.label} }
      </tabs.Tabs>
      if session_store.is_recording { <OnAir/> }
    </header>
    <main>
      if session_store.is_unreadable {
        <p class="alert danger" role="alert">
          "The takes that were saved in this browser couldn’t be read. Open a backup if you have one."
        </p>
      }
      if timekeeper.cut_short is some(recording) { <ClockNotice recording={recording}/> }
      <tabs.Panel id="screens">
        match navigation.screen {
          :script => <ScriptScreen/>
          :order => <OrderScreen/>
          :booth => <BoothScreen/>
          :cuts => <CutsScreen/>
        }
      </tabs.Panel>
    </main>
    <dialog.ConfirmDialog/>
    <toasts.ToastList/>
  </div>
}

view ClockNotice(recording: Int) {
  <div class="alert warning clock-notice" role="alert">
    <p>
      "Recording {recording} was ended because the computer’s clock jumped, so later times would "
      "have been wrong. Its takes are kept. Start a new file on the recorder, and sound a new beep."
    </p>
    <button on.click={timekeeper.dismiss_notice()}>"Dismiss"</button>
  </div>
}

view OnAir() {
  <span class="on-air" role="timer">
    "Recording {session_store.session.recordings.size} · {timecode.clock(session_store.session.elapsed(timekeeper.now))}"
  </span>
}
