// Where a bride asks for another date or hem, and sees what she has asked for.
import calls
import locale
import time
import ../../share/sizes { Length }
import ../../src/places { Offer }
import ../../src/requests { Asked }
import ./layout { Field }

pub view OwnRequest(held: Offer, asked: Asked?) {
  var is_asking = false

  fn ask(wedding: time.Date, hem: Length) {
    await Server.requests.ask(wedding, hem)
    @is_asking = false
  }

  <div class="request stack">
    if asked is some(open) {
      <p role="status">
        "You've asked for {locale.date(open.wedding, :full)}, hemmed to {open.hem} cm."
      </p>
      <small class="muted">"We'll email you the fitter's answer. Your place stays as it is meanwhile."</small>
    }
    if @is_asking {
      // The shop's tablet is shared, so measurements aren't kept on the device.
      <form data-never-store="" on.submit={await ask(form)}>
        <Field
          label="New date"
          name="wedding"
          type="date"
          value="{asked?.wedding else held.wedding}"
          required
        />
        <Field
          label="New hem (cm)"
          name="hem"
          inputmode="numeric"
          autocomplete="off"
          value="{if asked is some(open) { Int(open.hem) } else { held.hem }}"
          required
        />
        <footer>
          <button class="primary">"Ask the fitter"</button>
          <button type="button" on.click={@is_asking = false}>"Cancel"</button>
        </footer>
      </form>
    } else if asked is some(open) {
      <div class="row">
        <button on.click={@is_asking = true}>"Change my request"</button>
        <WithdrawButton asked={open}/>
      </div>
    } else {
      <div><button on.click={@is_asking = true}>"Ask for a new date or hem"</button></div>
    }
  </div>
}

view WithdrawButton(asked: Asked) {
  live decision = calls.deciding_on(asked)

  <button on.click={await Server.requests.withdraw(@decision.seen)}>"Withdraw my request"</button>
}
