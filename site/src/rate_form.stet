// Adding a rate, and editing its details.
import editing { Draft }
import router
import ../../share/amounts { Unit }
import ../../src/rates { RateDetails }
import ../../src/state { RateId }
import ./form_parts { Field, FormButtons, FormDialog }

table unit_label(unit: Unit) -> Str {
  :percent => "Percent"
  :pesos   => "Pesos"
  :umas    => "Multiples of the UMA"
  :days    => "Days"
  :number  => "A plain number, such as an index"
}

pub view NewRateDialog(on.close) {
  var draft = Draft<RateDetails>.blank()

  <FormDialog title="Add a rate or limit" on.close={on.close()}>
    <form
      edits={edit @draft}
      key="new rate"
      on.submit={
        id = await Server.rates.add(form)
        router.push("/rates/{id}")
      }
    >
      <RateFields rate={edit @draft}/>
      <FormButtons on.cancel={on.close()}/>
    </form>
  </FormDialog>
}

pub view EditRateDialog(id: RateId, details: RateDetails, has_values: Bool, on.close) {
  var draft = Draft.of(details)

  <FormDialog title="Edit the rate's details" on.close={on.close()}>
    <form
      edits={edit @draft}
      key={id}
      on.submit={
        await Server.rates.update(id, form)
        on.close()
      }
    >
      <RateFields rate={edit @draft} has_values={has_values}/>
      <FormButtons on.cancel={on.close()}/>
    </form>
  </FormDialog>
}

view RateFields(edit rate: Draft<RateDetails>, has_values: Bool = false) {
  <Field label="Name" value={edit @rate.name} placeholder="IVA, general rate" required autofocus/>
  <label>
    "Measured in"
    <select aria-label="Measured in" value={edit @rate.unit} disabled={has_values}>
      for unit in Unit.all { <option value={unit.name}>{unit_label(unit)}</option> }
    </select>
    <small>"This can't change once a value has been recorded."</small>
  </label>
  <Field
    label="Description"
    hint="Optional. What it applies to, or the article that sets it."
    value={edit @rate.description}
  />
}
