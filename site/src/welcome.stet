// What a visitor sees at any address, until they sign in.
import icons { Icon }
import messages { translate }
import ../../share/scale { Position }
import ./sign_in { SignInForm }

pub view Welcome() {
  <main class="welcome">
    <div class="headline">
      <div class="spectrum" aria-hidden="true">
        for position in Position.all key position { <span class="tone-{position.name}"></span> }
      </div>
      <h1>{translate("Questions for the Candidates")}</h1>
      <p class="lead">
        {translate("Before you vote for the board, see whose positions come closest to your own.")}
      </p>
    </div>
    <div class="stack door">
      <SignInForm/>
      <div class="row languages">
        <a href="?lang=pt" lang="pt">"Português"</a>
        <a href="?lang=en" lang="en">"English"</a>
      </div>
    </div>
    <ul class="how">
      <li>
        <Icon name={icons.message_square_quote}/>
        {translate(
          "The candidates answer the same statements, without seeing each other's replies."
        )}
      </li>
      <li>
        <Icon name={icons.lock}/>
        {translate("You answer them too, in private, and mark the ones that matter double.")}
      </li>
      <li>
        <Icon name={icons.compass}/>
        {translate("You see who is closest, and where you disagree most with each of them.")}
      </li>
    </ul>
  </main>
}
