// Adding a rate, and editing its details.
import editing { Draft }
import ../../share/amounts { Unit }
import ../../src/rates { RateDetails }
import ./form_parts { Field, FormButtons, FormDialog }

table unit_label(unit: Unit) -> Str {
  :percent => "Percent"
  :pesos   => "Pesos"
  :umas    => "Multiples of the UMA"
  :days    => "Days"
  :number  => "A plain number, such as an index"
}

pub view NewRateDialog(on.close) {
  var draft = Draft<RateDetails>.blank()

  <FormDialog title="Add a rate or limit" on.close={on.close()}>
    <form
      edits={edit @draft}
      key="new rate"
      on.submit={
        _ = await Server.rates.add(form)
        on.close()
      }
    >
      <RateFields rate={edit @draft}/>
      <FormButtons on.cancel={on.close()}/>
    </form>
  </FormDialog>
}

view RateFields(edit rate: Draft<RateDetails>) {
  <Field label="Name" value={edit @rate.name} placeholder="IVA, general rate" required autofocus/>
  <label>
    "Measured in"
    <select value={edit @rate.unit}>
      for unit in Unit.all { <option value={unit.name}>{unit_label(unit)}</option> }
    </select>
  </label>
  <Field
    label="Description"
    hint="Optional. What it applies to, or the article that sets it."
    value={edit @rate.description}
  />
}
