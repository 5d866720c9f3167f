// A bride's row on a gown's screen, with what the fitter can do about her.
import icons { Icon }
import locale
import widgets/dialog
import ../../share/sizes { Length }
import ../../src/fit { Fitting }
import ../../src/hold { Hold }
import ../../src/invitations
import ../../src/workroom { LeftOut, Offeree, Turn }
import ./changes { ChangesNote }
import ./gown_parts { StageBadge }

const set_aside_text = "She has been set aside for this gown."

pub view TurnRow(gown_id: Text, number: Int, turn: Turn, on.cut: Length) {
  <li>
    <span class="turn-number">"{number}"</span>
    <div class="who">
      <strong>{turn.name}</strong>
      <small>
        if turn.is_unnamed { {date_and_hem(turn.fitting)} } else { {fitting_text(turn.fitting)} }
      </small>
      <ChangesNote bride_id={turn.bride_id} changes={turn.changes}/>
      if turn.hold is some(hold) {
        <HoldNote hold={hold} is_warning_unsent={turn.is_warning_unsent}/>
      }
      if turn.is_set_aside { <p>{set_aside_text}</p> }
    </div>
    if turn.is_set_aside {
      <PutBackButton gown_id={gown_id} bride_id={turn.bride_id} name={turn.name}/>
    } else if turn.stage is :proposed | :invited {
      <SetAsideButton gown_id={gown_id} turn={turn}/>
    } else if turn.hold is some(:ended(day)) {
      // A question that's left open mustn't outlast the warning that it was about.
      <ReleaseButton key={day} gown_id={gown_id} turn={turn}/>
    } else if turn.is_cut_due {
      <button class="small" on.click={on.cut(turn.fitting.hem)}>
        <Icon name={icons.scissors}/>"Record the cut"
      </button>
    }
    <StageBadge stage={turn.stage}/>
  </li>
}

pub view HoldNote(hold: Hold, is_warning_unsent: Bool) {
  <p class="hold warning">
    "Her account is disabled. "
    match hold {
      :until(day) | :ended(day) => {
        "Her place can be released from {locale.date(day)}."
        if is_warning_unsent { " " <strong>{unsent_text}</strong> }
      }
      :for_good => "Her place stays held for her wedding."
    }
  </p>
}

const unsent_text = "Her warning email hasn't been sent."

view SetAsideButton(gown_id: Text, turn: Turn) {
  fn set_aside() {
    question = "Withdraw the invitation to {turn.name}?"
    if turn.stage is :invited and not await dialog.confirm(question, accept: "Withdraw it") {
      return
    }

    await Server.invitations.set_aside(gown_id, turn.bride_id)
  }

  <button class="small ghost" aria-label="Set aside {turn.name}" on.click={await set_aside()}>
    "Set aside"
  </button>
}

view PutBackButton(gown_id: Text, bride_id: Text, name: Text) {
  <button
    class="small"
    aria-label="Put back {name}"
    on.click={await Server.invitations.put_back(gown_id, bride_id)}
  >
    "Put back"
  </button>
}

view ReleaseButton(gown_id: Text, turn: Turn) {
  fn release() {
    why = "Her account is disabled, so she can't give it up herself. She'll be told by email."
    detail: Text = if turn.is_warning_unsent { "{unsent_text} {why}" } else { why }
    if await dialog.confirm(
      "Release {turn.name}'s place?",
      detail: detail,
      accept: "Release it",
      is_destructive: true,
    ) {
      await Server.hold.release(gown_id, turn.bride_id)
    }
  }

  <button class="small" on.click={await release()}>"Release her place"</button>
}

pub view OffereeRow(gown_id: Text, bride: Offeree) {
  <li>
    <div class="who">
      <strong>{bride.name}</strong>
      <small>{fitting_text(bride.wanted)}</small>
      if bride.could_take {
        <p>"She has been offered this gown, and hasn't answered yet."</p>
      } else {
        <p>"She has been offered this gown, but could no longer take it."</p>
      }
      if bride.is_set_aside { <p>{set_aside_text}</p> }
    </div>
    if bride.is_set_aside {
      <PutBackButton gown_id={gown_id} bride_id={bride.bride_id} name={bride.name}/>
    }
  </li>
}

pub view LeftOutRow(gown_id: Text, bride: LeftOut) {
  <li>
    <div class="who">
      <strong>{bride.name}</strong>
      if bride.fitting is some(fitting) { <small>{fitting_text(fitting)}</small> }
      <ChangesNote bride_id={bride.bride_id} changes={bride.changes}/>
      <p>{why_left_out(bride)}</p>
    </div>
    if bride.is_set_aside {
      <PutBackButton gown_id={gown_id} bride_id={bride.bride_id} name={bride.name}/>
    }
  </li>
}

fn why_left_out(bride: LeftOut) -> Text {
  reason = bride.reason else return set_aside_text
  if bride.is_set_aside { "{reason} {set_aside_text}" } else { reason }
}

fn fitting_text(fitting: Fitting) -> Text { "{date_and_hem(fitting)} · waist {fitting.waist} cm" }

fn date_and_hem(fitting: Fitting) -> Text {
  "{locale.date(fitting.wedding)} · hem {fitting.hem} cm"
}
