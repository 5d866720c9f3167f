// What a visitor sees.
import ./gown_sketch { GownSketch }
import ./sign_in { SignInForm }

pub view Welcome() {
  <main>
    <div class="stack">
      <h1>"One gown, several brides"</h1>
      <p class="lead">"Wear the gown you love, and then hand it on."</p>
      <div class="window">
        <div class="picture"><GownSketch silhouette={:mermaid} shade={:champagne}/></div>
        <div class="picture"><GownSketch silhouette={:ball_gown} shade={:ivory}/></div>
        <div class="picture"><GownSketch silhouette={:a_line} shade={:blush}/></div>
      </div>
      <ol class="window">
        <li>"Tell us your date and two measurements."</li>
        <li>"Tick the gowns that you love."</li>
        <li>"Accept your place when the fitter invites you."</li>
      </ol>
    </div>
    <SignInForm/>
  </main>
}
