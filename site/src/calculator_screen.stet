// One calculator.
import icons { Icon }
import ../../src/account
import ../../src/calculators
import ../../src/state { CalculatorId }
import ./calculator_form { EditCalculatorDialog }
import ./layout { Shell }

view CalculatorScreen(id: CalculatorId) at "/calculators/{id}" in Shell {
  live me = await Server.account.me()
  live details = await Server.calculators.one(id)
  live may_edit = @me.allowed.has(:edit_installed)
  var is_editing = false

  <title>{@details.name}</title>
  <header>
    <hgroup><h1>{@details.name}</h1><p>{@details.description}</p></hgroup>
    <a class="button ghost" href="/journal?calculator={id}">
      <Icon name={icons.scroll_text}/>
      "Its journal"
    </a>
    if @may_edit {
      <button class="ghost" on.click={@is_editing = true}>
        <Icon name={icons.pencil}/>
        "Edit details"
      </button>
    }
  </header>
  if @is_editing {
    <EditCalculatorDialog id={id} details={@details} on.close={@is_editing = false}/>
  }
}
