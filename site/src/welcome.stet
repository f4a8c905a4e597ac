// What a visitor sees: the idea of the app, beside the sign-in form.
import icons { Icon }
import ./sign_in { SignInForm }

pub view Welcome() {
  <main class="welcome">
    <div class="stack pitch">
      <p class="row primary">
        <Icon name={icons.moon_star}/><strong>"Nights in Two Homes"</strong>
      </p>
      <h1>"See what a swap means for the children, before you say yes."</h1>
      <p class="muted">
        "One calendar for both parents and everyone who helps. Agree on a pattern, swap nights when life needs it, and always know where they're sleeping."
      </p>
      <div class="timeline">
        <p>"The usual pattern: never more than 3 nights away"</p>
        <ExampleStays lengths={[2, 2, 3, 2, 2, 3]}/>
        <p>"Move just two nights, and it's 7"</p>
        <ExampleStays lengths={[2, 2, 3, 7]}/>
      </div>
    </div>
    <SignInForm/>
  </main>
}

view ExampleStays(lengths: [Int]) {
  <ol class="stays" aria-hidden="true">
    for i, nights in lengths key i {
      <li
        class="stay"
        class.home-first={i % 2 == 0}
        class.home-second={i % 2 == 1}
        style.flex-grow="{nights}"
      >
        "{nights}"
      </li>
    }
  </ol>
}
