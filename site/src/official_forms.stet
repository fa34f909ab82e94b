// The dialogs in which an analyst enters, corrects and withdraws an official value.
import calls
import editing { Draft }
import time { Date }
import ../../share/days
import ../../share/direction { isolated }
import ../../src/labels { RateLabel }
import ../../src/official { OfficialValue }
import ../../src/previews { NewValue, Proposal }
import ./effect_note { OfficialEffect }
import ./form_parts
import ./form_parts { AmountField, Field, FormButtons, FormDialog, HoldReasonField, ReasonField }

pub view EnterValueDialog(rate: RateLabel, on.close) {
  live unit = calls.deciding_on(rate.unit)
  var draft = Draft<OfficialValue>.blank()

  <FormDialog title="Enter an official value" subject={isolated(rate.name)} on.close={on.close()}>
    <form
      edits={edit @draft}
      key={rate.id}
      on.submit={
        await Server.official.enter(rate.id, @unit.seen, form)
        on.close()
      }
    >
      <ValueFields rate={rate} draft={edit @draft}/>
      <HoldReasonField/>
      <OfficialEffect rate={rate.id} proposal={proposal(@draft, none)}/>
      <FormButtons on.cancel={on.close()}/>
    </form>
  </FormDialog>
}

pub view CorrectValueDialog(rate: RateLabel, saved: OfficialValue, on.close) {
  var draft = Draft.of(saved).preset((edit it) => form_parts.tidy(edit it.value))

  <FormDialog title="Correct an official value" subject={isolated(rate.name)} on.close={on.close()}>
    <form
      edits={edit @draft}
      key="{rate.id} {saved.from}"
      on.submit={
        await Server.official.correct(rate.id, saved.from, form)
        on.close()
      }
    >
      <ValueFields rate={rate} draft={edit @draft}/>
      <ReasonField/>
      <OfficialEffect rate={rate.id} proposal={proposal(@draft, saved.from)}/>
      <FormButtons on.cancel={on.close()}/>
    </form>
  </FormDialog>
}

pub view WithdrawValueDialog(rate: RateLabel, saved: OfficialValue, on.close) {
  live decision = calls.deciding_on(saved)

  <FormDialog
    title="Withdraw an official value"
    subject={isolated(rate.name)}
    on.close={on.close()}
  >
    <form
      on.submit={
        await Server.official.withdraw(rate.id, @decision.seen, form)
        on.close()
      }
    >
      <p>
        <strong>"{rate.unit.show(saved.value)} from {days.show(saved.from)}"</strong>
        " will count as never having taken effect. The journal keeps a record of it."
      </p>
      <ReasonField/>
      <OfficialEffect rate={rate.id} proposal={Proposal { removes: saved.from }}/>
      <FormButtons accept="Withdraw" is_destructive={true} on.cancel={on.close()}/>
    </form>
  </FormDialog>
}

// It proposes nothing until the form has been filled in.
fn proposal(draft: Draft<OfficialValue>, removes: Date?) -> Proposal {
  typed = draft.value() else return Proposal {}
  Proposal { removes, adds: NewValue { from: typed.from, value: typed.value } }
}

view ValueFields(rate: RateLabel, edit draft: Draft<OfficialValue>) {
  <AmountField unit={rate.unit} amount={edit @draft.value}/>
  <div class="field-pair">
    <Field
      label="Takes effect on"
      hint="It may be in the past."
      type="date"
      value={edit @draft.from}
      required
    />
    <Field label="Announced on" hint="Optional." type="date" value={edit @draft.announced}/>
  </div>
  <Field
    label="Source"
    hint="Optional. The decree or notice, such as its issue of the DOF."
    value={edit @draft.source}
  />
}
