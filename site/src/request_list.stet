// The brides' open requests, where the fitter answers them.
import calls
import locale
import widgets/dialog
import ../../src/answers { OpenRequest }
import ./changes { Changes }

pub view RequestList() {
  live requests = Server.answers.open_requests()

  if @requests is some(requests) and not requests.is_empty() {
    <section class="requests">
      <h2>"Requests for a new date or hem"</h2>
      <ol class="list">
        for request in requests key request.question.bride_id { <RequestRow request={request}/> }
      </ol>
    </section>
  }
}

view RequestRow(request: OpenRequest) {
  live decision = calls.deciding_on(request.question)

  fn decline() {
    question = "Decline {request.name}'s request?"
    detail = "She keeps what she has. She'll be told by email, and given no reason."
    if await dialog.confirm(question, detail: detail, accept: "Yes, decline") {
      await Server.answers.decline(@decision.seen)
    }
  }

  (held, asked) = (request.held, request.question.asked)
  <li>
    <div class="who">
      <strong>{request.name}</strong>
      <small>
        <a href="/gowns/{request.gown.id}/sequence">{request.gown.name}</a>
        " · {request.made.with_noun("request", "requests")} in all"
      </small>
      <Changes bride_id={request.question.bride_id} changes={request.changes}/>
    </div>
    <dl class="facts">
      <div><dt>"Holds"</dt><dd>"{locale.date(held.wedding)} · hem {held.hem} cm"</dd></div>
      <div><dt>"Asks for"</dt><dd>"{locale.date(asked.wedding)} · hem {asked.hem} cm"</dd></div>
    </dl>
    if request.obstacle is some(reason) {
      <p class="verdict warning">"It doesn't fit. {reason}"</p>
    } else {
      <p class="verdict success">"It fits."</p>
    }
    <div class="row">
      <button class="small" aria-label="Decline {request.name}'s request" on.click={await decline()}>
        "Decline"
      </button>
    </div>
  </li>
}
