// The test: a briefing, and then one glimpse after another.
import icons { Icon }
import ../menagerie
import ../rules/animals { Animal, Pair }
import ../rules/run { Trial }
import ../session
import ./picture { Picture }

live is_ready = menagerie.prints.size == Animal.all.size

pub view Briefing() {
  <section class="briefing">
    <h2>"Where does your eye flip?"</h2>
    <p class="lead">
      "You’ll glimpse {run.length} blends, some large and some tiny. Each time, name the animal that "
      "you saw first. There are no wrong answers, and it takes about a minute and a half."
    </p>
    <div class="cast">
      for pair in Pair.all {
        <figure>
          for animal in [pair.first, pair.second] {
            <Picture
              picture={menagerie.prints.get(animal)?.portrait}
              width={170}
              aria-label={animal.title}
            />
          }
          <figcaption>"{pair.first.title} or {pair.second.name}?"</figcaption>
        </figure>
      }
    </div>
    <p>"Keep your usual distance from the screen, look at the cross, and don’t lean in."</p>
    <StartButton class="primary">"Start the glimpses"</StartButton>
  </section>
}

pub view StartButton(children: view(), ...button) {
  fn start() {
    session.start()
    Window.focus("glimpse")
  }

  <button disabled={not @is_ready} on.click={start()} ...>children()</button>
}

pub view Glimpse(trial: Trial, answered: Int) {
  live pair = trial.fine.pair()

  // She may have scrolled, and a glimpse that's partly off the screen isn't a fair one.
  task bring_into_view {
    run while session.phase == :fixating

    Window.scroll_into_view("question")
  }

  <section id="glimpse" class="glimpse" tabindex="-1" aria-label="Glimpses">
    <div class="progress">
      <span>"Glimpse {answered + 1} of {run.length}"</span>
      <progress aria-label="Progress" max={run.length} value={answered}></progress>
      <button class="ghost small" on.click={session.leave()}>"Give up"</button>
    </div>
    <div id="question" class="question">
      <Stage trial={trial}/>
      <div class="answers">
        <AnswerButton animal={@pair.first}>
          <kbd aria-hidden="true">"←"</kbd>{@pair.first.title}
        </AnswerButton>
        <AnswerButton animal={@pair.second}>
          {@pair.second.title}<kbd aria-hidden="true">"→"</kbd>
        </AnswerButton>
      </div>
    </div>
    <button
      class="ghost small"
      aria-disabled={session.phase != :asking}
      on.click={if session.phase == :asking { session.glimpse() }}
    >
      <Icon name={icons.eye_closed}/>
      "I blinked"
    </button>
  </section>
}

// The picture is painted while the cross shows, so that it appears all at once.
view Stage(trial: Trial) {
  <div class="stage">
    <div class="flash" class.is-shown={session.phase == :showing}>
      <Picture
        picture={menagerie.prints.get(trial.fine)?.blend}
        width={trial.size}
        aria-label="A blend"
      />
    </div>
    match session.phase {
      :paused => <button class="primary" on.click={session.glimpse()}>"Carry on"</button>
      :fixating => <Icon name={icons.plus}/>
      :showing => {}
      :asking => <p>"Which did you see?"</p>
    }
  </div>
}

// The buttons aren't really disabled between questions, because they'd lose the focus.
view AnswerButton(animal: Animal, children: view()) {
  <button
    aria-label={animal.title}
    aria-disabled={session.phase != :asking}
    on.click={session.answer(animal)}
  >
    children()
  </button>
}
