// The brides' open requests, where the fitter answers them.
import calls
import locale
import widgets/dialog
import widgets/toasts
import ../../src/answers { OpenRequest }
import ../../src/brides { NamedBride }
import ./changes { ChangesNote }
import ./cut_form { invitations_text }

pub view RequestList() {
  live requests = Server.answers.open_requests()

  if @requests is some(requests) and not requests.is_empty() {
    <section class="requests">
      <h2>"Requests for a new date or hem"</h2>
      <ol class="list">
        for request in requests key request.question.bride_id { <RequestRow request={request}/> }
      </ol>
    </section>
  }
}

view RequestRow(request: OpenRequest) {
  live decision = calls.deciding_on(request.question)

  // Only the names that she was asked about are sent, whoever has been invited meanwhile.
  fn approve() {
    :fits(shown) = request.verdict else return
    uninvited = copy shown
    if not uninvited.is_empty() {
      question = "Approve {request.name}'s request?"
      detail = invitations_text(uninvited)
      if not await dialog.confirm(question, detail: detail, accept: "Withdraw and approve") {
        return
      }
    }

    await Server.answers.approve(@decision.seen, uninvited.map(bride => bride.id))
    toasts.show("It's approved, and she'll be told by email.", kind: :success)
  }

  fn decline() {
    question = "Decline {request.name}'s request?"
    detail = "She keeps what she has. She'll be told by email, and given no reason."
    if await dialog.confirm(question, detail: detail, accept: "Yes, decline") {
      await Server.answers.decline(@decision.seen)
    }
  }

  (held, asked) = (request.held, request.question.asked)

  <li>
    <div class="who">
      <strong>{request.name}</strong>
      <small>
        <a href="/gowns/{request.gown.id}/sequence">{request.gown.name}</a>
        " · {request.made.with_noun("request", "requests")} in all"
      </small>
      <ChangesNote bride_id={request.question.bride_id} changes={request.changes}/>
    </div>
    <dl class="facts">
      <div><dt>"Holds"</dt><dd>"{locale.date(held.wedding)} · hem {held.hem} cm"</dd></div>
      <div><dt>"Asks for"</dt><dd>"{locale.date(asked.wedding)} · hem {asked.hem} cm"</dd></div>
    </dl>
    match request.verdict {
      :fits(uninvited) => <p class="verdict success">{fits_text(uninvited)}</p>
      :does_not_fit(reason) => <p class="verdict warning">{reason}</p>
    }
    <div class="row">
      // This stays when it's disabled, or its question would go unexplained if a bride accepted.
      <button
        class="small primary"
        aria-label="Approve {request.name}'s request"
        disabled={request.verdict is :does_not_fit(_)}
        on.click={await approve()}
      >
        "Approve"
      </button>
      <button
        class="small"
        aria-label="Decline {request.name}'s request"
        on.click={await decline()}
      >
        "Decline"
      </button>
      for gown in request.other_gowns if gown != request.offered {
        <button
          class="small"
          aria-label="Offer {gown.name} to {request.name}"
          on.click={await Server.answers.offer(@decision.seen, gown.id)}
        >
          "Offer {gown.name}"
        </button>
      }
      <small class="offered muted">{offer_text(request)}</small>
    </div>
  </li>
}

fn fits_text(uninvited: [NamedBride]) -> Text {
  if uninvited.is_empty() { return "It fits." }
  "It fits, but means withdrawing the invitation to {locale.list(uninvited.map(it => it.name))}."
}

fn offer_text(request: OpenRequest) -> Text {
  if request.offered is some(gown) {
    if request.other_gowns.has(gown) { return "She has been offered {gown.name}." }
    return "She has been offered {gown.name}, but could no longer take it."
  }

  if request.other_gowns.is_empty() { "There's no other gown to offer." } else { "" }
}
