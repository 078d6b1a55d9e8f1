// What a visitor sees.
import ./sign_in { SignInForm }

pub view Welcome() {
  <main>
    <div class="stack">
      <BarnPicture/>
      <h1>"Winter Hay by the Load"</h1>
      <p class="muted">
        "Reserve a winter's bales, collect them a load at a time, and see whether they'll last until spring."
      </p>
    </div>
    <SignInForm/>
  </main>
}

view BarnPicture() {
  <svg viewBox="0 0 240 160" aria-hidden="true">
    <path class="wall" d="M30 152V78L58 30L120 10L182 30L210 78V152Z"/>
    <path class="snow" d="M24 84L56 28L120 8L184 28L216 84M6 154H234"/>
    <rect class="opening" x="108" y="34" width="24" height="22"/>
    <rect class="opening" x="64" y="76" width="112" height="73"/>
    for layer in 0..4 {
      for place in 0..(4 - layer) {
        <rect
          class="bale"
          x="{69 + 13 * layer + 26 * place}"
          y="{132 - 16 * layer}"
          width="24"
          height="14"
          rx="2"
        />
      }
    }
  </svg>
}
