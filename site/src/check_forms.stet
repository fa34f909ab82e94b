// Checking one case, or the rest of a stretch's, and how a check is shown.
import calls
import editing { Draft }
import widgets/dialog
import widgets/toasts
import ../../share/amounts
import ../../share/days
import ../../share/direction { isolated }
import ../../src/cases { AffectedCase, CasePage, ShownCheck }
import ../../src/checks
import ../../src/labels { RateLabel }
import ../../src/reports { Stretch }
import ../../src/state { Outcome, Pair }
import ./change_list
import ./facts
import ./form_parts { FormButtons, FormDialog }

fn describe(outcome: Outcome) -> Text {
  match outcome {
    :no_change => "No change"
    :refund(amount) => "Refund {amounts.show_cents(amount.units)}"
    :charge(amount) => "Charge {amounts.show_cents(amount.units)}"
  }
}

pub view CheckMark(check: ShownCheck?) {
  <div>
    if check is some(made) {
      if made.has_lapsed {
        <span class="badge warning">"Lapsed"</span> " " <del>{describe(made.outcome)}</del>
      } else {
        <strong>{describe(made.outcome)}</strong>
      }
      <small class="detail">"{isolated(made.author)}, {change_list.moment(made.at)}"</small>
    } else {
      <span class="badge danger">"Unchecked"</span>
    }
  </div>
}

// `name` tells this button from the others on the screen.
pub view CheckButton(case: AffectedCase, name: Str, on.open) {
  verb = if case.check?.has_lapsed == false { "Replace" } else { "Check" }

  if case.may_be_checked {
    <button class="small" aria-label="{verb} {name}" on.click={on.open()}>{verb}</button>
  }
}

pub view CheckDialog(rate: RateLabel, case: AffectedCase, on.close) {
  live decision = calls.deciding_on(case)
  var draft = Draft<Outcome>.blank()

  <FormDialog
    title="Check folio {isolated(case.folio)}"
    subject="{isolated(rate.name)}, {days.show(case.day)}"
    on.close={on.close()}
  >
    <form
      edits={edit @draft}
      key="{case.pair.rate} {case.pair.calculator} {case.folio}"
      on.submit={
        await Server.checks.check(@decision.seen, form)
        on.close()
      }
    >
      <dl class="stats">
        <div><dt>"The calculator used"</dt><dd>{facts.show(rate.unit, case.installed)}</dd></div>
        <div><dt>"The official value"</dt><dd>{facts.show(rate.unit, case.official)}</dd></div>
      </dl>
      if case.check is some(earlier) {
        <p class="alert">
          "This replaces the check by {isolated(earlier.author)}: {describe(earlier.outcome)}."
        </p>
      }
      <div class="field-pair">
        <div>
          <label>
            "Outcome"
            <select value={edit @draft} required autofocus>
              <option value="">"Choose one"</option>
              <option value="no_change">"No change"</option>
              <option value="refund">"Refund"</option>
              <option value="charge">"Charge"</option>
            </select>
          </label>
        </div>
        if @draft.refund.is_on() { <PesosField amount={edit @draft.refund}/> }
        if @draft.charge.is_on() { <PesosField amount={edit @draft.charge}/> }
      </div>
      <FormButtons on.cancel={on.close()}/>
    </form>
  </FormDialog>
}

view PesosField(edit amount: Draft<amounts.Pesos>) {
  <div>
    <label>
      "Amount"
      <span class="input">
        <input aria-label="Amount" inputmode="decimal" value={edit @amount} required/>
        <span class="muted">"MXN"</span>
      </span>
      <small>"The case's whole difference."</small>
    </label>
  </div>
}

pub view CheckRestButton(pair: Pair, stretch: Stretch, page: CasePage) {
  live decision = calls.deciding_on(stretch)

  <button
    disabled={page.remaining == 0}
    on.click={
      // What's loaded while the question is showing isn't in its count, so it's left out too.
      (drawn, count) = (page.drawn, facts.show_cases(page.remaining))
      detail = coverage(page.left_out)
      if await dialog.confirm("Check {count} as No change?", detail: detail, accept: "Check them") {
        checked = await Server.checks.check_rest(pair, @decision.seen, drawn)
        toasts.show("Checked {facts.show_cases(checked)} as No change.", kind: :success)
      }
    }
  >
    "Check the rest as No change"
  </button>
}

fn coverage(left_out: Int) -> Text {
  if left_out == 0 {
    return "That's each unchecked case in this stretch whose day is over, on every page."
  }

  "It leaves out {facts.show_cases(left_out)} with a lapsed refund or charge, which must be checked one by one. It covers each other unchecked case in this stretch whose day is over, on every page."
}
