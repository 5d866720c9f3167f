// A bride's own screen.
import editing { Draft }
import icons { Icon }
import widgets/dialog
import widgets/toasts
import ../../src/asking
import ../../src/gallery
import ../../src/removal
import ../../src/wedding { Fitting }
import ./gown_sketch { GownSketch }
import ./layout { Field, Shell }
import ./place_card { PlaceCard }
import ./promise { Promise }

view MyWedding() at "/wedding" in Shell {
  live details = await Server.wedding.details()
  live gowns = await Server.gallery.list()
  live request = await Server.asking.mine()
  live removals = await Server.removal.count()
  live invitations = @gowns.count(gown => gown.own_place?.stage == :invited)

  <title>"My wedding"</title>
  <main class="flow">
    <h1>"My wedding"</h1>
    // A change that she had begun, to her request or her details, goes when she removes those.
    <div class="places" key={@removals}>
      for gown in @gowns {
        if gown.own_place is some(place) {
          <PlaceCard
            gown={gown}
            place={place}
            request={@request}
            has_other_invitations={@invitations > 1}
          />
        }
      }
      if @gowns.all(gown => gown.own_place is none) {
        <p class="alert primary">
          {waiting_text(@details is not none, @gowns.count(gown => gown.is_loved))}
        </p>
      }
    </div>
    if @gowns.any(gown => gown.own_place?.stage is some(:invited | :accepted)) { <Promise/> }
    <div class="beside-picture">
      <MeasuringGuide/>
      <DetailsForm details={@details} removals={@removals} is_invited={@invitations > 0}/>
    </div>
  </main>
}

fn waiting_text(has_details: Bool, loved: Int) -> Text {
  if not has_details {
    return "Start with your date and measurements, and then tick the gowns that you love."
  }

  if loved == 0 { return "Next, tick the gowns that you love." }
  "You love {loved.with_noun("gown", "gowns")}. When there's a place for you, we'll email you, and your invitation will be here."
}

view DetailsForm(details: Fitting?, removals: Int, is_invited: Bool) {
  var draft = Draft.of(details)

  // The shop's tablet is shared, so measurements aren't kept on the device.
  <form
    edits={edit @draft}
    key={removals}
    data-never-store=""
    on.submit={
      await Server.wedding.save(form)
      toasts.show("Your details are saved.", kind: :success)
    }
  >
    <h2>"Your date and measurements"</h2>
    <Field label="Wedding date" type="date" value={edit @draft.wedding} required/>
    <Field
      label="Hem length (cm)"
      hint="From the hollow of your neck to the floor, in your wedding shoes."
      inputmode="numeric"
      value={edit @draft.hem}
      required
    />
    <Field
      label="Waist (cm)"
      hint="Around the narrowest part, with the tape snug but not tight."
      inputmode="numeric"
      value={edit @draft.waist}
      required
    />
    <p class="note"><Icon name={icons.lock}/>"Only you and the shop's fitters can see these."</p>
    if is_invited {
      <p class="alert warning">
        "Changing your date or hem ends your invitations, and so does a waist outside a gown's range. The fitter can then invite you again."
      </p>
    }
    <footer>
      <button class="primary">"Save my details"</button>
      if details is not none {
        <a class="button" href="/gowns">"See the gowns"</a>
        <RemoveButton/>
      }
    </footer>
  </form>
}

view RemoveButton() {
  fn remove() {
    detail = "Your wedding date, hem and waist will go, with your earlier dates and hems, your requests, your ticks and your invitations. If you've worn a gown, it keeps that day and hem, without your name. You keep your account. This can't be undone."
    if await dialog.confirm(
      "Remove your details?",
      detail: detail,
      accept: "Yes, remove them",
      is_destructive: true,
    ) {
      await Server.removal.remove_details()
      toasts.show("Your details are removed.", kind: :success)
    }
  }

  <button type="button" class="ghost end" on.click={await remove()}>"Remove my details"</button>
}

view MeasuringGuide() {
  <div class="picture guide">
    <GownSketch silhouette={:sheath} shade={:ivory}/>
    <svg class="tape" viewBox="0 0 200 266" role="img" aria-label="Where to measure">
      <path d="M100 44H154M150 44V240M132 240H154M58 101H86Q100 106 114 101"/>
      <text x="155" y="145">"Hem"</text>
      <text x="30" y="104">"Waist"</text>
    </svg>
  </div>
}
