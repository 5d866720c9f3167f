// A bride's own screen.
import editing { Draft }
import icons { Icon }
import widgets/toasts
import ../../src/wedding { Fitting }
import ./gown_sketch { GownSketch }
import ./layout { Field, Shell }

view MyWedding() at "/wedding" in Shell {
  live details = await Server.wedding.details()

  <title>"My wedding"</title>
  <main class="flow">
    <h1>"My wedding"</h1>
    <div class="beside-picture">
      <MeasuringGuide/>
      <DetailsForm details={@details}/>
    </div>
  </main>
}

view DetailsForm(details: Fitting?) {
  var draft = Draft.of(details)

  // The shop's tablet is shared, so measurements aren't kept on the device.
  <form
    edits={edit @draft}
    key={1}
    data-never-store=""
    on.submit={
      await Server.wedding.save(form)
      toasts.show("Your details are saved.", kind: :success)
    }
  >
    <h2>"Your date and measurements"</h2>
    <Field label="Wedding date" type="date" value={edit @draft.wedding} required/>
    <Field
      label="Hem length (cm)"
      hint="From the hollow of your neck to the floor, in your wedding shoes."
      inputmode="numeric"
      value={edit @draft.hem}
      required
    />
    <Field
      label="Waist (cm)"
      hint="Around the narrowest part, with the tape snug but not tight."
      inputmode="numeric"
      value={edit @draft.waist}
      required
    />
    <p class="note"><Icon name={icons.lock}/>"Only you and the shop's fitters can see these."</p>
    <footer>
      <button class="primary">"Save my details"</button>
      if details is not none { <a class="button" href="/">"See the gowns"</a> }
    </footer>
  </form>
}

view MeasuringGuide() {
  <div class="picture guide">
    <GownSketch silhouette={:sheath} shade={:ivory}/>
    <svg class="tape" viewBox="0 0 200 266" role="img" aria-label="Where to measure">
      <path d="M100 44H154M150 44V240M132 240H154M58 101H86Q100 106 114 101"/>
      <text x="155" y="145">"Hem"</text>
      <text x="30" y="104">"Waist"</text>
    </svg>
  </div>
}
