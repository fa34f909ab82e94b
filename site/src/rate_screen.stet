// One rate, with its official values.
import icons { Icon }
import ../../src/account
import ../../src/labels { RateLabel }
import ../../src/rates
import ../../src/state { RateId }
import ./layout { Shell }
import ./official_values { OfficialValues }
import ./rate_form { EditRateDialog }

view RateScreen(id: RateId) at "/rates/{id}" in Shell {
  live me = await Server.account.me()
  live page = await Server.rates.one(id)
  live may_edit = @me.allowed.has(:edit_official)
  live rate = RateLabel { id, name: @page.details.name, unit: @page.details.unit }
  var is_editing = false

  <title>{@rate.name}</title>
  <header>
    <hgroup><h1>{@rate.name}</h1><p>{@page.details.description}</p></hgroup>
    <a class="button ghost" href="/journal?rate={id}">
      <Icon name={icons.scroll_text}/>"Its journal"
    </a>
    if @may_edit {
      <button class="ghost" on.click={@is_editing = true}>
        <Icon name={icons.pencil}/>
        "Edit details"
      </button>
    }
  </header>
  <OfficialValues rate={@rate} values={@page.values} today={@page.today} may_edit={@may_edit}/>
  if @is_editing {
    <EditRateDialog
      id={id}
      details={@page.details}
      has_values={@page.has_values}
      on.close={@is_editing = false}
    />
  }
}
