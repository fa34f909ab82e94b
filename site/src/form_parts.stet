// The pieces that the forms share.
import editing
import editing { Draft }
import icons { Icon }
import widgets/dialog
import ../../share/amounts
import ../../share/amounts { Amount, Unit }

// An input and its label. If what's typed is refused, Stet puts the reason after the label, inside
// the div.
pub view Field(label: Str, hint: Str = "", ...input) {
  <div>
    <label>
      {label}
      <input aria-label={label} .../>
      if not hint.is_empty() { <small>{hint}</small> }
    </label>
  </div>
}

table unit_mark(unit: Unit) -> Str {
  :percent => "%"
  :pesos   => "MXN"
  :umas    => "UMA"
  :days    => "days"
  :number  => ""
}

pub view AmountField(unit: Unit, edit amount: Draft<Amount>) {
  <div>
    <label>
      "Value"
      <span class="input">
        <input aria-label="Value" inputmode="decimal" value={edit @amount} required autofocus/>
        <span class="muted">{unit_mark(unit)}</span>
      </span>
    </label>
  </div>
}

// Without this, a field that's filled from a saved 16 would show 16.000000.
pub fn tidy(edit draft: Draft<Amount>) {
  if draft.value() is some(amount) {
    editing.enter(edit draft, "{amount}", shown: amounts.plain(amount))
  }
}

pub view ReasonField() {
  <Field label="Reason" hint="This goes in the journal." name="reason" required autocomplete="off"/>
}

pub view HoldReasonField() {
  <Field
    label="Reason"
    hint="Needed if this holds any days. It goes in the journal."
    name="reason"
    autocomplete="off"
  />
}

// The buttons at the end of a row in either history.
pub view EntryButtons(name: Str, on.correct, on.withdraw) {
  <span class="entry-buttons">
    <button
      class="ghost icon small"
      aria-label="Correct {name}"
      data-tip="Correct"
      on.click={on.correct()}
    >
      <Icon name={icons.pencil}/>
    </button>
    <button
      class="ghost icon small"
      aria-label="Withdraw {name}"
      data-tip="Withdraw"
      on.click={on.withdraw()}
    >
      <Icon name={icons.trash_2}/>
    </button>
  </span>
}

pub view FormDialog(title: Str, subject: Str = "", on.close, children: view()) {
  <dialog.AlertDialog class="form-dialog" aria-label={title} on.close={on.close()}>
    <hgroup>
      <h2>{title}</h2>
      if not subject.is_empty() { <p>{subject}</p> }
    </hgroup>
    children()
  </dialog.AlertDialog>
}

pub view FormButtons(accept: Str = "Save", is_destructive: Bool = false, on.cancel) {
  <footer>
    <button type="button" on.click={on.cancel()}>"Cancel"</button>
    <button class={if is_destructive { "danger" } else { "primary" }}>
      {accept}
    </button>
  </footer>
}
