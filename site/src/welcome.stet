// What someone sees before they have signed in.
import ./sign_in { SignInForm }

pub view Welcome() {
  <main class="welcome">
    <div class="pitch">
      <p class="greeting" lang="bg">"Добре дошли"</p>
      <h1>"A Book Before I Leave"</h1>
      <p>
        "Tell the beach library what you read and when you go home. We'll find you a book in your language that you can finish in time."
      </p>
      <Beach/>
    </div>
    <SignInForm/>
  </main>
}

view Beach() {
  <svg viewBox="0 0 480 240" aria-hidden="true">
    <rect class="sky" width="480" height="240"/>
    <circle class="sun" cx="385" cy="62" r="30"/>
    <path class="gull" d="M300 44q7-8 14 0q7-8 14 0M338 26q5-6 10 0q5-6 10 0"/>
    <path class="far-sea" d="M0 104h480v136H0z"/>
    <path class="sea" d="M0 128q30-10 60 0t60 0t60 0t60 0t60 0t60 0t60 0t60 0v112H0z"/>
    <path class="foam" d="M0 158q120-22 240 2t240 4v76H0z"/>
    <path class="shore" d="M0 165q120-22 240 2t240 5v68H0z"/>
    <g transform="rotate(-9 130 214)">
      <path class="pole" d="M130 214V48"/>
      <path class="canopy" d="M42 108a92 74 0 0 1 176 0z"/>
      <path class="stripe" d="M100 108q2-40 30-52q28 12 30 52z"/>
    </g>
    <g transform="translate(226 158)">
      <rect x="0" y="40" width="104" height="18" rx="3" fill="#7b2f2f"/>
      <rect x="9" y="23" width="88" height="17" rx="3" fill="#2f7d5b"/>
      <rect x="3" y="8" width="82" height="15" rx="3" fill="#5d4a9c"/>
      <path class="bands" d="M12 40v18M92 40v18M20 23v17M86 23v17M13 8v15M75 8v15"/>
    </g>
  </svg>
}
