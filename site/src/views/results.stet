// What a finished run says about the player's eye.
import ../menagerie
import ../rules/flip { Verdict }
import ../rules/run { Answer }
import ./chart { Chart }
import ./glimpses { StartButton }
import ./picture { Picture }

fn headline(verdict: Verdict) -> Text {
  match verdict {
    :flips_at(size) => "You flip at about {size} pixels."
    :only(:fine) => "You saw the lines every time."
    :only(:coarse) => "You saw the blur every time."
    :unclear => "No clear flip this time."
  }
}

table explanation(verdict: Verdict) -> Str {
  :flips_at(_)   => "Smaller than that, you mostly saw the animal in the blur. Larger, the fine lines took over. That size holds for this screen, from where you sat."
  :only(:fine)   => "You never flipped, so there’s no size to report. Sit farther back, and go with your first impression."
  :only(:coarse) => "You never flipped, so there’s no size to report. Come a little closer, and try again."
  :unclear       => "You gave both answers, but size didn’t sort them clearly enough to name one. Keep your distance steady, and go with your first impression."
}

pub view Results(answers: [Answer], verdict: Verdict, is_unsaved: Bool, on.draw) {
  <section class="results" aria-label="Your result">
    <div class="stack">
      <h2 id="verdict" on.mount={Window.scroll_into_view("verdict")}>{headline(verdict)}</h2>
      if is_unsaved {
        <p class="unsaved danger">"This result isn’t saved, so a reload would lose it."</p>
      }
      <p class="lead">{explanation(verdict)}</p>
      if verdict.size() is some(size) {
        <figure class="edge">
          <Picture
            picture={menagerie.prints.get(:eagle)?.blend}
            width={size}
            aria-label="A griffin at your flip"
          />
          <figcaption>
            "A griffin at just that size. Lean in for the eagle, and back for the lion."
          </figcaption>
        </figure>
      }
      <div class="row">
        <button class.primary={verdict is :flips_at(_)} on.click={on.draw()}>
          "Make one of your own"
        </button>
        <StartButton class.primary={verdict is not :flips_at(_)}>"Go again"</StartButton>
      </div>
    </div>
    <div class="card"><Chart answers={answers} flip_size={verdict.size()}/></div>
  </section>
}
