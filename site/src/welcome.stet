// What a visitor sees: what the app is for, and the form to sign in with.
import icons { Icon }
import ./levels { LevelText }
import ./sign_in { SignInForm }

pub view Welcome() {
  <main class="welcome">
    <div class="stack">
      <p class="app-name"><Icon name={icons.pencil_ruler}/>"Mark Yourself First"</p>
      <h1>"How good was it, really?"</h1>
      <p class="lead">
        "Mark your own work before you see your teacher's marks, and learn where your judgment is off. What you choose never affects your grade."
      </p>
    </div>
    <div class="form"><SignInForm/></div>
    <div class="quality" aria-hidden="true">
      <div class="row"><b>"Evidence"</b><span class="badge over end">"+1 Overrated"</span></div>
      <div class="levels">
        <div class="level by-teacher">
          <LevelText
            number={2}
            name="Developing"
            description="Gives examples, but leaves them to speak for themselves."
          />
          <span class="pins"><span class="pin">"Teacher"</span></span>
        </div>
        <div class="level by-student">
          <LevelText
            number={3}
            name="Secure"
            description="Backs each main point, and explains how."
          />
          <span class="pins"><span class="pin">"You"</span></span>
        </div>
      </div>
    </div>
  </main>
}
