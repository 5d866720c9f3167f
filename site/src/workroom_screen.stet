// The fitter's overview of every gown and its sequence.
import icons { Icon }
import locale
import ../../share/stage { Stage }
import ../../src/workroom { GownPlan }
import ./changes { changes_text }
import ./gown_parts { Picture, StageBadge }
import ./request_list { RequestList }
import ./sequence_rows { HoldNote }

pub view Workroom() {
  live plans = Server.workroom.plans()

  <main class="flow">
    <header>
      <hgroup>
        <h1>"The workroom"</h1>
        <p>"Each gown, with the longest sequence of brides who could wear it."</p>
      </hgroup>
      <a class="button primary" href="/gowns/new"><Icon name={icons.plus}/>"List a gown"</a>
    </header>
    <RequestList/>
    if @plans is some(plans) {
      if plans.is_empty() {
        <p class="empty">"List your first sample gown, and brides can start to tick it."</p>
      } else {
        <dl class="stats">
          for stage in Stage.all {
            <div><dt>{stage.label}</dt><dd>"{plans.sum(plan => count(plan, stage))}"</dd></div>
          }
        </dl>
        <ul class="plans">
          for plan in plans.sorted_by(it => it.is_retired) { <PlanCard plan={plan}/> }
        </ul>
      }
    } else {
      <div class="skeleton"></div>
    }
  </main>
}

// An invitation stands until it's withdrawn, even if the longest sequence has no room for it.
fn count(plan: GownPlan, stage: Stage) -> Int {
  in_turn = plan.turns.count(turn => turn.stage == stage)
  if stage is :invited { in_turn + plan.proposal.to_withdraw.size } else { in_turn }
}

view PlanCard(plan: GownPlan) {
  <li class="card plan">
    <Picture gown_id={plan.id} listing={plan.listing} photo_id={plan.photo_id}/>
    <div>
      <h2><a href="/gowns/{plan.id}/sequence">{plan.listing.name}</a></h2>
      <p class="muted">
        if plan.is_retired { "Retired · " }
        "{plan.length_now} cm now"
        if not plan.left_out.is_empty() { " · {plan.left_out.size} left out" }
      </p>
      <ol>
        for turn in plan.turns key turn.fitting.wedding {
          <li>
            <span class="name">{turn.name}</span>
            <small class="muted">{locale.date(turn.fitting.wedding)}</small>
            <StageBadge stage={turn.stage}/>
            if turn.changes.count > 0 {
              <small class="about-her changes primary">{changes_text(turn.changes)}</small>
            }
            if turn.hold is some(hold) {
              <div class="about-her">
                <HoldNote hold={hold} is_warning_unsent={turn.is_warning_unsent}/>
              </div>
            }
          </li>
        }
      </ol>
      if plan.turns.is_empty() { <p class="muted">"No brides for it yet."</p> }
    </div>
  </li>
}
