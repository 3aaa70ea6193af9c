// What a visitor sees.
import icons { Icon }
import ./layout { Brand }
import ./sign_in { SignInForm }

pub view Welcome() {
  <main class="welcome">
    <div class="stack">
      <Brand/>
      <h1>"Fix it so that it stays fixed."</h1>
      <p class="muted">
        "See what your auditor found, describe your fixes, and know when the next audit is due and why."
      </p>
      <p class="row" aria-hidden="true">
        <span class="badge rating minor">"Minor"</span>
        <Icon name={icons.arrow_right}/>
        <span class="badge success">"Fixed"</span>
        <Icon name={icons.arrow_right}/>
        <span class="badge rating major"><Icon name={icons.rotate_ccw}/>"Major repeat"</span>
      </p>
    </div>
    <div class="stack">
      <SignInForm/>
      <small class="muted sign-in">"No account? Ask your auditor for an invitation."</small>
    </div>
  </main>
}
