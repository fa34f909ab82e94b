// The dialogs in which a developer records, corrects and withdraws an installation.
import calls
import editing
import editing { Draft }
import time { Date }
import ../../share/days
import ../../src/installed { Installation }
import ../../src/previews { NewValue, Proposal }
import ../../src/reports { Report }
import ./effect_note { InstalledEffect }
import ./facts
import ./form_parts
import ./form_parts { AmountField, Field, FormButtons, FormDialog, HoldReasonField, ReasonField }

// Neither the value nor the day is suggested, since the record has to say what really happened.
pub view RecordDialog(report: Report, on.close) {
  live unit = calls.deciding_on(report.rate.unit)
  var draft = Draft<Installation>.blank().preset((edit it) => {
    // This chooses the usual case, and leaves its field empty.
    it.in_use.set(:using(0))
    editing.enter(edit it.in_use.using, "")
  })

  <FormDialog
    title="Record an installation"
    subject={facts.pair_name(report)}
    on.close={on.close()}
  >
    <form
      edits={edit @draft}
      key="{report.pair.rate} {report.pair.calculator}"
      on.submit={
        await Server.installed.record(report.pair, @unit.seen, form)
        on.close()
      }
    >
      <InstallationFields report={report} draft={edit @draft}/>
      <HoldReasonField/>
      <InstalledEffect pair={report.pair} proposal={proposal(@draft, none)}/>
      <FormButtons on.cancel={on.close()}/>
    </form>
  </FormDialog>
}

pub view CorrectInstallationDialog(report: Report, saved: Installation, on.close) {
  var draft = Draft.of(saved).preset((edit it) => form_parts.tidy(edit it.in_use.using))

  <FormDialog
    title="Correct an installation"
    subject={facts.pair_name(report)}
    on.close={on.close()}
  >
    <form
      edits={edit @draft}
      key="{report.pair.rate} {report.pair.calculator} {saved.from}"
      on.submit={
        await Server.installed.correct(report.pair, saved.from, form)
        on.close()
      }
    >
      <InstallationFields report={report} draft={edit @draft}/>
      <ReasonField/>
      <InstalledEffect pair={report.pair} proposal={proposal(@draft, saved.from)}/>
      <FormButtons on.cancel={on.close()}/>
    </form>
  </FormDialog>
}

pub view WithdrawInstallationDialog(report: Report, saved: Installation, on.close) {
  live decision = calls.deciding_on(saved)

  <FormDialog
    title="Withdraw an installation"
    subject={facts.pair_name(report)}
    on.close={on.close()}
  >
    <form
      on.submit={
        await Server.installed.withdraw(report.pair, @decision.seen, form)
        on.close()
      }
    >
      <p>
        "The change on "
        <strong>{days.show(saved.from)}</strong>
        " will count as never having happened. The journal keeps a record of it."
      </p>
      <ReasonField/>
      <InstalledEffect pair={report.pair} proposal={Proposal { removes: saved.from }}/>
      <FormButtons accept="Withdraw" is_destructive={true} on.cancel={on.close()}/>
    </form>
  </FormDialog>
}

// It proposes nothing until the form has been filled in.
fn proposal(draft: Draft<Installation>, removes: Date?) -> Proposal {
  typed = draft.value() else return Proposal {}
  Proposal { removes, adds: NewValue { from: typed.from, value: facts.amount(typed) } }
}

view InstallationFields(report: Report, edit draft: Draft<Installation>) {
  <label>
    "What happened"
    <select value={edit @draft.in_use}>
      <option value="using">"It began using a value"</option>
      <option value="stopped">"It stopped using this rate"</option>
    </select>
  </label>
  <div class="field-pair">
    if @draft.in_use.using.is_on() {
      <AmountField unit={report.rate.unit} amount={edit @draft.in_use.using}/>
    }
    <Field
      label="From"
      hint="The first day in production."
      type="date"
      value={edit @draft.from}
      required
    />
  </div>
  <Field label="Release" hint="Optional. A version or a ticket." value={edit @draft.release}/>
}
