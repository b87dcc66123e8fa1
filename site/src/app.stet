import site
import widgets/shortcuts
import widgets/tabs
import ./session
import ./views/gallery { Gallery }
import ./views/glimpses { Briefing, Glimpse }
import ./views/results { Results }

const config = site.Config { base: "./", wasm: ["site/src/press"] }

table Room | title: Str {
  look     | "Look"
  measure  | "Find your flip"
}

var room = Room.look
var keys = shortcuts.Listener()

fn enter(next: Room) {
  if next != @room { session.pause() }
  @room = next
}

fn press(event: KeyEvent) {
  // A held key would answer every glimpse the moment that it was over.
  if event.repeat or session.phase == :paused { return }
  if @keys.press(event, glimpses.commands()) is some(animal) { session.answer(animal) }
}

view Page() {
  <div class="page" on.keydown={press(event)}>
    <header class="masthead">
      <h1>"Eagle Near, Lion Far"</h1>
      <tabs.Tabs
        id="rooms"
        aria-label="Rooms"
        items={Room.all}
        selected={@room}
        on.select={enter(value)}
      >
        view label(it) { {it.title} }
      </tabs.Tabs>
    </header>
    <main>
      <tabs.Panel id="rooms">
        match @room {
          :look => <Gallery on.measure={enter(:measure)}/>
          :measure => <Measuring/>
        }
      </tabs.Panel>
    </main>
  </div>
}

view Measuring() {
  if session.playing is some(run) and run.current() is some(trial) {
    <Glimpse trial={trial} answered={run.readings.size}/>
  } else if session.finished is some(run) and session.verdict is some(verdict) {
    <Results answers={run.answers()} verdict={verdict}/>
  } else {
    <Briefing/>
  }
}
