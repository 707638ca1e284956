import icons { Icon }
import site
import widgets/tabs
import ./navigation { Screen }
import ./screens/order_screen { OrderScreen }
import ./screens/script_screen { ScriptScreen }

const config = site.Config { base: "./" }

view Page() {
  <div class="app">
    <header>
      <span class="wordmark"><Icon name={icons.mic_vocal}/>"Lesson Recording Prompter"</span>
      <tabs.Tabs
        id="screens"
        aria-label="Screens"
        items={Screen.all}
        selected={navigation.screen}
        on.select={navigation.show(value)}
      >
        view label(screen) { {screen.label} }
      </tabs.Tabs>
    </header>
    <main>
      <tabs.Panel id="screens">
        match navigation.screen {
          :script => <ScriptScreen/>
          :order => <OrderScreen/>
        }
      </tabs.Panel>
    </main>
  </div>
}
