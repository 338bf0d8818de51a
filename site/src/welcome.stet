// What a visitor sees, beside the sign-in form.
import ../../share/parts { Choice }
import ./dots { Dot }
import ./layout { Logo }
import ./sign_in { SignInForm }

pub view Welcome() {
  <div class="welcome">
    <div class="stack">
      <Logo/>
      <h1>"Leads & Follows"</h1>
      <p class="tagline">"Dance classes with enough partners to go round."</p>
      <Point choice={:lead}>
        "Sign up as a lead, a follow or either. Each line is first come, first served."
      </Point>
      <Point choice={:either}>
        "If you know both parts, you can bring others off the waiting list."
      </Point>
      <Point choice={:follow}>"Once you're in, you stay in, whoever else withdraws."</Point>
    </div>
    <SignInForm/>
  </div>
}

view Point(choice: Choice, children: view()) {
  <p class="point"><Dot choice={choice}/><span>children()</span></p>
}
