// The dialog in which an analyst corrects a case's day.
import calls
import ../../share/days
import ../../share/days { EntryDate }
import ../../share/direction { isolated }
import ../../src/cases { FoundCase }
import ../../src/corrections { Placement }
import ../../src/previews { CorrectionEffect }
import ./form_parts { Field, FormButtons, FormDialog, ReasonField }

pub view CorrectDayDialog(case: FoundCase, on.close) {
  live shown = Placement {
    calculator: case.calculator.id,
    folio: case.folio,
    day: case.day,
    placed_by: case.placed_by,
  }

  live decision = calls.deciding_on(@shown)
  var day: EntryDate? = none

  <FormDialog
    title="Correct the day of folio {isolated(case.folio)}"
    subject="{isolated(case.calculator.name)}, {days.show(case.day)}"
    on.close={on.close()}
  >
    <form
      key="{case.calculator.id} {case.folio}"
      on.submit={
        await Server.corrections.correct_day(@decision.seen, form)
        on.close()
      }
    >
      <Field label="New day" name="day" type="date" value={edit @day} required autofocus/>
      <ReasonField/>
      <EffectNote shown={@shown} day={@day}/>
      <FormButtons on.cancel={on.close()}/>
    </form>
  </FormDialog>
}

view EffectNote(shown: Placement, day: EntryDate?) {
  live answer = Server.previews.correction(shown, day)
  live effect = @answer else none
  is_serious = @effect is some(it) and it != CorrectionEffect {}

  <p class="alert effect" class.warning={is_serious} role="status">
    if @effect is some(known) {
      "{sentences(known)}"
    } else {
      "What this does to the case's checks will be shown here."
    }
  </p>
}

fn sentences(effect: CorrectionEffect) -> Text {
  removed = if effect.removed == 0 {
    "No check"
  } else {
    effect.removed.with_noun("check", "checks")
  }

  var text = "{removed} would be removed."
  if effect.lapsed > 0 {
    text.add(
      " {effect.lapsed.with_noun("check", "checks")} would lapse, being older than the new day's values."
    )
  }

  if effect.held > 0 {
    text.add(" {days.show_count(effect.held)} would be held for review.")
  }

  if effect.reopened > 0 {
    text.add(" {effect.reopened.with_noun("reviewed day", "reviewed days")} would reopen.")
  }

  text
}
