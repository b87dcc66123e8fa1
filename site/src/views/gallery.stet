// The first screen, where the blends can be looked at for as long as you like.
import icons { Icon }
import ../menagerie
import ../picture/plane { Plane }
import ../rules/animals { Animal, Pair }
import ./picture { Picture }
import ./poster { ShowButton }
import ./walk { Walk }

const copy_widths = [180, 110, 68, 42]

var fine = Animal.eagle
live coarse = @fine.partner()
live prints = menagerie.prints.get(@fine)

pub view Gallery(on.measure) {
  live label = "A blend with {@fine.noun} in its lines and {@coarse.noun} in its blur"

  <section class="hero">
    <h2>
      <span class="fine">"{@fine.title} near,"</span>
      " "
      <span class="coarse">"{@coarse.name} far."</span>
    </h2>
    <div class="plate"><Walk picture={@prints?.blend} label={@label}/></div>
    <div class="beside">
      <div class="stack">
        <p class="lead">
          "The fine lines of this picture draw {@fine.noun}. Its blur paints {@coarse.noun}. "
          "Somewhere between near and far, your eye lets go of one and finds the other."
        </p>
        <div class="row">
          <button class="primary" on.click={on.measure()}>
            "Find where you flip"
            <Icon name={icons.arrow_right}/>
          </button>
          <ShowButton picture={@prints?.blend} advice="Start close, and walk backward."/>
        </div>
      </div>
      <figure>
        <div class="copies">
          for width in copy_widths {
            <Picture picture={@prints?.blend} width={width} aria-label="The same blend, smaller"/>
          }
        </div>
        <figcaption>"The very same picture. Only the size has changed."</figcaption>
      </figure>
      <Choices/>
    </div>
  </section>
  <Method/>
}

view Choices() {
  <div class="row choices">
    <div class="segmented" role="group" aria-label="Creature">
      for pair in Pair.all {
        <button aria-pressed={@fine.pair() == pair} on.click={@fine = pair.first}>
          {pair.title}
        </button>
      }
    </div>
    <button class="ghost" on.click={@fine = @coarse}>
      <Icon name={icons.arrow_left_right}/>
      "Swap near and far"
    </button>
  </div>
}

view Method() {
  <section class="method">
    <h2>"How it’s made"</h2>
    <p>
      "Both animals are scaled until their eyes meet. One keeps only its sharp detail, and the other "
      "only its soft masses. The two layers are given equal contrast, and added together."
    </p>
    <div class="sum">
      <Step picture={menagerie.prints.get(@fine)?.portrait} caption="The {@fine.name}"/>
      <span aria-hidden="true">"→"</span>
      <Step picture={@prints?.fine_layer} caption="The {@fine.name}’s lines"/>
      <span aria-hidden="true" class="plus">"+"</span>
      <Step picture={@prints?.coarse_layer} caption="The {@coarse.name}’s blur"/>
      <span aria-hidden="true">"←"</span>
      <Step picture={menagerie.prints.get(@coarse)?.portrait} caption="The {@coarse.name}"/>
    </div>
  </section>
}

view Step(picture: Frozen<Plane>?, caption: Str) {
  <figure>
    <Picture picture={picture} width={240} aria-label={caption}/>
    <figcaption aria-hidden="true">{caption}</figcaption>
  </figure>
}
