// Adding a calculator, and editing its details.
import editing { Draft }
import router
import ../../src/calculators { CalculatorDetails }
import ../../src/state { CalculatorId }
import ./form_parts { Field, FormButtons, FormDialog }

pub view NewCalculatorDialog(on.close) {
  var draft = Draft<CalculatorDetails>.blank()

  <FormDialog title="Add a calculator" on.close={on.close()}>
    <form
      edits={edit @draft}
      key="new calculator"
      on.submit={
        id = await Server.calculators.add(form)
        router.push("/calculators/{id}")
      }
    >
      <CalculatorFields calculator={edit @draft}/>
      <FormButtons on.cancel={on.close()}/>
    </form>
  </FormDialog>
}

pub view EditCalculatorDialog(id: CalculatorId, details: CalculatorDetails, on.close) {
  var draft = Draft.of(details)

  <FormDialog title="Edit the calculator's details" on.close={on.close()}>
    <form
      edits={edit @draft}
      key={id}
      on.submit={
        await Server.calculators.update(id, form)
        on.close()
      }
    >
      <CalculatorFields calculator={edit @draft}/>
      <FormButtons on.cancel={on.close()}/>
    </form>
  </FormDialog>
}

view CalculatorFields(edit calculator: Draft<CalculatorDetails>) {
  <Field label="Name" value={edit @calculator.name} required autofocus/>
  <Field
    label="Description"
    hint="Optional. What it works out, and who uses it."
    value={edit @calculator.description}
  />
}
