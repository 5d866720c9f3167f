// One gown's longest sequence, where the fitter invites its brides.
import calls
import icons { Icon }
import locale
import widgets/dialog
import widgets/toasts
import ../../share/sizes { Length }
import ../../src/gowns
import ../../src/cuts { Cut }
import ../../src/invitations
import ../../src/workroom { GownPlan, Invitation, Proposal }
import ./changes { changes_text }
import ./cut_form { CutDialog, CutForm }
import ./gown_parts { Sizes, style_text }
import ./hem_chart { HemChart }
import ./layout { Shell }
import ./photo_editor { PhotoEditor }
import ./sequence_rows { LeftOutRow, OffereeRow, TurnRow }

view SequenceScreen(id: Text) at "/gowns/{id}/sequence" in Shell {
  live plan = await Server.workroom.plan(id)
  var cut_to_confirm: Cut? = none

  action propose_cut(length: Length) {
    skip if running

    @cut_to_confirm = await Server.cuts.preview_cut(id, length)
  }

  <title>{@plan.listing.name}</title>
  <main class="flow">
    <header>
      <hgroup>
        <h1>{@plan.listing.name}</h1>
        <p>"{style_text(@plan.listing)} · {@plan.length_now} cm now"</p>
      </hgroup>
      <a class="button" href="/gowns/{id}/edit"><Icon name={icons.pencil}/>"Edit"</a>
      <RetireButton id={id} is_retired={@plan.is_retired}/>
    </header>
    if @plan.is_retired {
      <p class="alert warning">"This gown is retired, so it takes no more brides."</p>
    }
    <div class="with-aside">
      <div class="stack">
        <Invitations proposal={@plan.proposal}/>
        <Sequence plan={@plan} on.cut={propose_cut(value)}/>
        if not @plan.offered_to.is_empty() {
          <h2>"Offered to"</h2>
          <ul class="list offers">
            for bride in @plan.offered_to { <OffereeRow gown_id={id} bride={bride}/> }
          </ul>
        }
        if not @plan.left_out.is_empty() {
          <h2>"Left out"</h2>
          <ul class="list left-out">
            for bride in @plan.left_out { <LeftOutRow gown_id={id} bride={bride}/> }
          </ul>
        }
      </div>
      <aside class="stack">
        <PhotoEditor plan={@plan}/>
        <Sizes sizing={@plan.listing.sizing}/>
        <CutForm on.cut={propose_cut(value)}/>
        <p class="description muted">{@plan.listing.description}</p>
      </aside>
    </div>
  </main>
  <CutDialog asking={edit @cut_to_confirm}/>
}

view RetireButton(id: Text, is_retired: Bool) {
  fn retire() {
    detail = "Its open invitations are withdrawn. Brides who have accepted keep their places."
    if await dialog.confirm("Retire this gown?", detail: detail, accept: "Yes, retire it") {
      await Server.gowns.set_retired(id, true)
    }
  }

  if is_retired {
    <button on.click={await Server.gowns.set_retired(id, false)}>"Offer it again"</button>
  } else {
    <button on.click={await retire()}><Icon name={icons.archive}/>"Retire"</button>
  }
}

view Invitations(proposal: Proposal) {
  live decision = calls.deciding_on(proposal)

  fn send() {
    if not proposal.to_withdraw.is_empty() {
      question = "Withdraw the invitation to {names(proposal.to_withdraw)}?"
      if not await dialog.confirm(
        question,
        detail: proposal_text(proposal),
        accept: "Withdraw and invite",
      ) {
        return
      }
    }

    await Server.invitations.invite(@decision.seen)
    toasts.show("The invitations are on their way.", kind: :success)
  }

  if not proposal.to_invite.is_empty() {
    <div class="alert primary next-step">
      <p>
        {proposal_text(proposal)}
        if not proposal.to_withdraw.is_empty() {
          " That means withdrawing the invitation to {names(proposal.to_withdraw)}."
        }
      </p>
      <button class="primary" on.click={await send()}>
        <Icon name={icons.send}/>
        "Invite {proposal.to_invite.size.with_noun("bride", "brides")}"
      </button>
    </div>
  } else if not proposal.to_withdraw.is_empty() {
    <div class="alert warning next-step">
      <p>"The invitation to {names(proposal.to_withdraw)} can no longer be answered."</p>
      <button on.click={await Server.invitations.invite(@decision.seen)}>"Withdraw it"</button>
    </div>
  }
}

fn proposal_text(proposal: Proposal) -> Text {
  brides = proposal.to_invite.map(bride => {
    if bride.changes.count == 0 { return bride.name }
    "{bride.name} ({changes_text(bride.changes)})"
  })

  "There's a place for {locale.list(brides)}."
}

fn names(invitations: [Invitation]) -> Text { locale.list(invitations.map(it => it.name)) }

view Sequence(plan: GownPlan, on.cut: Length) {
  if plan.turns.is_empty() {
    <p class="empty">"When a bride who could wear this gown ticks it, she'll appear here."</p>
    return
  }

  <h2>"{plan.turns.size.with_noun("bride", "brides")} in turn"</h2>
  <HemChart plan={plan}/>
  <ol class="list turns">
    for i, turn in plan.turns key (turn.bride_id, turn.fitting.wedding) {
      <TurnRow gown_id={plan.id} number={i + 1} turn={turn} on.cut={on.cut(value)}/>
    }
  </ol>
}
