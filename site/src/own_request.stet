// Where a bride asks for another date or hem, and sees what she has asked for.
import calls
import locale
import time
import widgets/dialog
import widgets/toasts
import ../../share/sizes { Length }
import ../../src/asking { Asked, OwnRequest }
import ../../src/brides { GownLink }
import ../../src/places { OwnPlace }
import ./layout { Field }

pub view RequestPanel(held: OwnPlace, request: OwnRequest?) {
  var is_asking = false

  fn ask(wedding: time.Date, hem: Length) {
    await Server.asking.ask(wedding, hem)
    @is_asking = false
  }

  asked = request?.asked

  <div class="request stack">
    if request is some(open) {
      <p role="status">
        "You've asked for {locale.date(open.asked.wedding, :full)}, hemmed to {open.asked.hem} cm."
      </p>
      if open.offered is some(gown) {
        <OfferedGown request={open} gown={gown}/>
      } else {
        <small class="muted">
          "We'll email you the fitter's answer. Your place stays as it is meanwhile."
        </small>
      }
    }
    if @is_asking {
      // The shop's tablet is shared, so measurements aren't kept on the device.
      // allow(unchecked-edit): each request is a new one, and only she makes them
      <form data-never-store="" on.submit={await ask(form)}>
        <Field
          label="New date"
          name="wedding"
          type="date"
          value="{asked?.wedding else held.wedding}"
          required
        />
        <Field
          label="New hem (cm)"
          name="hem"
          inputmode="numeric"
          autocomplete="off"
          value="{if asked is some(open) { Int(open.hem) } else { held.hem }}"
          required
        />
        <footer>
          <button class="primary">"Ask the fitter"</button>
          <button type="button" on.click={@is_asking = false}>"Cancel"</button>
        </footer>
      </form>
    } else if asked is some(open) {
      <div class="row">
        <button on.click={@is_asking = true}>"Change my request"</button>
        <WithdrawButton asked={open}/>
      </div>
    } else {
      <div><button on.click={@is_asking = true}>"Ask for a new date or hem"</button></div>
    }
  </div>
}

view WithdrawButton(asked: Asked) {
  live decision = calls.deciding_on(asked)

  <button on.click={await Server.asking.withdraw(@decision.seen)}>"Withdraw my request"</button>
}

view OfferedGown(request: OwnRequest, gown: GownLink) {
  live decision = calls.deciding_on(request)

  fn take_offer() {
    (question, detail) = ("Move to {gown.name}?", "You give up the gown that you hold now.")
    if not await dialog.confirm(question, detail: detail, accept: "Yes, move") { return }
    if await Server.asking.take_offer(@decision.seen) {
      toasts.show("Your new place is held. Congratulations!", kind: :success)
    } else {
      toasts.show(
        "We're sorry, but that offer is no longer open. You keep your gown, and your request stays open.",
        kind: :error,
      )
    }
  }

  <div class="alert primary next-step">
    <p>
      "The fitter has offered you " <a href="/gowns/{gown.id}">{gown.name}</a>
      " instead, for that date and hem. It isn't held for you until you take it."
    </p>
    <div class="row">
      <button class="primary" on.click={await take_offer()}>"Take {gown.name}"</button>
      <button on.click={await Server.asking.turn_down_offer(@decision.seen)}>"Turn it down"</button>
    </div>
  </div>
}
