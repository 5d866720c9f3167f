// A bride's invitation to a gown, or her place in it.
import calls
import locale
import widgets/dialog
import widgets/toasts
import ../../src/access { Sharing }
import ../../src/asking { OwnRequest }
import ../../src/gallery { GownCard }
import ../../src/places { OwnPlace }
import ./gown_parts { Picture, StageBadge }
import ./own_request { RequestPanel }

pub view PlaceCard(
  gown: GownCard,
  place: OwnPlace,
  request: OwnRequest?,
  has_other_invitations: Bool,
) {
  live decision = calls.deciding_on(place)
  live name = gown.listing.name

  fn accept() {
    await Server.places.accept(@decision.seen)
    toasts.show("Your place is held. Congratulations!", kind: :success)
  }

  fn leave(question: Text, answer: Text) {
    detail = "The fitter may then offer it to another bride."
    if await dialog.confirm(question, detail: detail, accept: answer, is_destructive: true) {
      await Server.places.leave(@decision.seen)
    }
  }

  <article class="card place">
    <Picture gown_id={gown.id} listing={gown.listing} photo_id={gown.photo_id}/>
    <div class="stack">
      <div><StageBadge stage={place.stage}/></div>
      <h2>
        match place.stage {
          :proposed | :invited => "You're invited to wear {@name}"
          :accepted => "{@name} is yours for the day"
          :worn => "You wore {@name}"
        }
      </h2>
      <p>"{locale.date(place.wedding, :full)}, hemmed to {place.hem} cm."</p>
      <p class="muted">{turn_text(place, gown.sharing)}</p>
      if place.stage is :invited {
        <div class="row">
          <button class="primary" aria-label="Accept {@name}" on.click={await accept()}>
            "Accept my place"
          </button>
          <button
            aria-label="Decline {@name}"
            on.click={await leave("Decline {@name}?", "Yes, decline")}
          >
            "Decline"
          </button>
        </div>
        <small class="muted">
          "It isn't held for you until you accept."
          if has_other_invitations { " Accepting closes your other invitations." }
        </small>
      } else if place.stage is :accepted {
        <div>
          <button on.click={await leave("Give up your place in {@name}?", "Yes, give it up")}>
            "Give up my place"
          </button>
        </div>
        <RequestPanel held={place} request={request}/>
      }
    </div>
  </article>
}

fn turn_text(place: OwnPlace, sharing: Sharing) -> Text {
  turn = sharing.before_her + 1
  match place.stage {
    :proposed | :invited => "You'd be bride {turn} of {sharing.brides + 1} so far."
    :accepted => "You're bride {turn} of {sharing.brides} so far."
    :worn => "You were bride {turn} of {sharing.brides}."
  }
}
