// How the fitter records a cut.
import icons { Icon }
import locale
import widgets/dialog
import ../../share/sizes { Length }
import ../../src/brides { NamedBride }
import ../../src/cuts { Cut }
import ./layout { Field }

pub view CutForm(on.cut: Length) {
  fn propose(length: Length) { await on.cut(length) }

  // A cut is usually some bride's hem, so it isn't kept on the shop's tablet.
  <form
    data-never-store=""
    on.submit={
      await propose(form)
      form.reset()
    }
  >
    <Field label="New length (cm)" name="length" inputmode="numeric" autocomplete="off" required/>
    <button><Icon name={icons.scissors}/>"Record a cut"</button>
  </form>
}

// `dialog.confirm` drops its question if the button that asked it goes, as a due cut's does when a
// bride ticks or leaves.
pub view CutDialog(edit asking: Cut?) {
  fn record(cut: Cut) {
    @asking = none
    await Server.cuts.record_cut(cut)
  }

  if @asking is some(cut) {
    <dialog.AlertDialog class="confirm" aria-label="Confirm the cut" on.close={@asking = none}>
      <h2>"Is the hem cut to {cut.to} cm?"</h2>
      <p>"That takes {cut.from - cut.to} cm off, and can't be undone. {losses_text(cut)}"</p>
      if not cut.asking_for_more.is_empty() {
        verb = if cut.asking_for_more.size == 1 { "has" } else { "have" }
        <p class="warning">
          "{locale.list(cut.asking_for_more)} {verb} asked for more length than that leaves."
        </p>
      }
      <div class="confirm-buttons">
        <button on.click={@asking = none}>"Cancel"</button>
        <button class="primary" on.click={await record(cut)}>"Yes, it's cut"</button>
      </div>
    </dialog.AlertDialog>
  }
}

fn losses_text(cut: Cut) -> Text {
  if cut.losing_offers.is_empty() { return invitations_text(cut.uninvited) }
  names = locale.list(cut.losing_offers.map(bride => bride.name))
  loss = if cut.losing_offers.size == 1 { "loses her offer" } else { "lose their offers" }
  offers: Text = "{names} {loss} of this gown, and will be told by email."
  if cut.uninvited.is_empty() { offers } else { "{invitations_text(cut.uninvited)} {offers}" }
}

pub fn invitations_text(uninvited: [NamedBride]) -> Text {
  names = locale.list(uninvited.map(bride => bride.name))
  match uninvited.size {
    0 => "Nobody loses an invitation."
    1 => "{names} loses her invitation, and will be told by email."
    else => "{names} lose their invitations, and will be told by email."
  }
}
