// What a visitor sees in place of any screen that needs an account.
import ../../share/lettering { Style }
import ./sign_in { SignInForm }
import ./sketch { Sketch }

const showpieces = [
  Style { slant: :upright, weight: :bold, flourishes: :plain, ink: :navy },
  Style { slant: :gentle, weight: :fine, flourishes: :modest, ink: :sage },
  Style { slant: :steep, weight: :medium, flourishes: :lavish, ink: :burgundy },
]

pub view Welcome() {
  <main class="welcome">
    <div class="stack">
      <div class="showpieces" aria-hidden="true">
        for i, style in showpieces key i {
          <Sketch style={style} swatches={lettering.standard_swatches}/>
        }
      </div>
      <h1>"Lettering You Both Like"</h1>
      <p class="muted">
        "Each of you says yes or no to your calligrapher's samples, on your own. We work out what put you off, so that the next one is closer."
      </p>
    </div>
    <SignInForm/>
  </main>
}
