import site
import widgets/shortcuts { Command }
import widgets/tabs
import ./logbook
import ./rules/animals { Animal }
import ./session
import ./shelf
import ./studio/desk
import ./views/gallery { Gallery }
import ./views/glimpses { Briefing, Glimpse }
import ./views/results { Results }
import ./views/studio { Studio }

const config = site.Config { base: "./", wasm: ["site/src/press"] }

// Her answers and her sketches are sent nowhere.
claim never uses network

// Every save goes through a shelf, so that none that failed can replace another tab's.
claim never uses Storage.set except [shelf.write, shelf.discard]

table Room | title: Str {
  look     | "Look"
  measure  | "Find your flip"
  draw     | "Draw your own"
}

var room = Room.look
var keys = shortcuts.Listener()

fn enter(next: Room) {
  if next != @room { session.pause() }
  @room = next
  Window.scroll_to("masthead")
}

type Shortcut = answer(Animal) | undo | redo

live commands: List<Command<Shortcut>> = match @room {
  :look => []
  :measure => answer_keys()
  :draw => [
    Command { id: :undo, label: "Undo", keys: "mod+z" },
    Command { id: :redo, label: "Redo", keys: "mod+shift+z" },
  ]
}

fn answer_keys() -> List<Command<Shortcut>> {
  trial = session.playing?.current() else return []
  pair = trial.fine.pair()
  [
    Command { id: :answer(pair.first), label: pair.first.title, keys: "left" },
    Command { id: :answer(pair.second), label: pair.second.title, keys: "right" },
  ]
}

fn press(event: KeyEvent) {
  shortcut = @keys.press(event, @commands) else return
  match shortcut {
    // A held key would answer every glimpse the moment that it was over.
    :answer(animal) => if not event.repeat { session.answer(animal) }
    :undo => desk.step_back()
    :redo => desk.step_forward()
  }
}

view Page() {
  <div class="page" on.keydown={press(event)}>
    <header id="masthead" class="masthead">
      <h1>"Eagle Near, Lion Far"</h1>
      <tabs.Tabs
        id="rooms"
        aria-label="Rooms"
        items={Room.all}
        selected={@room}
        on.select={enter(value)}
      >
        view label(it) { {it.title} }
      </tabs.Tabs>
    </header>
    <main>
      <tabs.Panel id="rooms">
        match @room {
          :look => <Gallery on.measure={enter(:measure)}/>
          :measure => <Measuring/>
          :draw => <Studio on.measure={enter(:measure)}/>
        }
      </tabs.Panel>
    </main>
  </div>
}

view Measuring() {
  if session.playing is some(run) and run.current() is some(trial) {
    <Glimpse trial={trial} answered={run.readings.size}/>
  } else if logbook.latest_run is some(run) and logbook.latest_verdict is some(verdict) {
    <Results
      answers={run.answers()}
      verdict={verdict}
      is_unsaved={logbook.is_latest_unsaved}
      on.draw={enter(:draw)}
    />
  } else {
    <Briefing/>
  }
}
