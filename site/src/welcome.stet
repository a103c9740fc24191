// What a visitor sees.
import ./layout { Brand }
import ./sign_in { SignInForm }

pub view Welcome() {
  <main class="welcome">
    <div class="stack">
      <Brand/>
      <h1>"Was your discount code refused?"</h1>
      <ol class="steps">
        <li>
          <strong>"Tell us about your basket."</strong>"The date, the total and what was in it."
        </li>
        <li>
          <strong>"See why straight away."</strong>"We check it against every advertised term."
        </li>
        <li>
          <strong>"Get what you were promised."</strong>
          "If it met them all, you're owed the discount."
        </li>
      </ol>
    </div>
    <SignInForm/>
  </main>
}
