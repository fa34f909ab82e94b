// The list of rates and limits.
import icons { Icon }
import ../../src/rates
import ./layout { Shell }
import ./rate_form { NewRateDialog }
import ../../src/account

view RatesScreen() at "/" in Shell {
  live me = await Server.account.me()
  live listed = await Server.rates.list()
  var is_adding = false

  <title>"Rates and limits"</title>
  <header>
    <hgroup><h1>"Rates and limits"</h1><p>"What the calculators should be using."</p></hgroup>
    if @me.allowed.has(:edit_official) {
      <button class="primary" on.click={@is_adding = true}>
        <Icon name={icons.plus}/>
        "Add a rate"
      </button>
    }
  </header>
  if @listed.is_empty() { <p class="empty">"No rates yet. An analyst adds them."</p> }
  <ul class="list">
    for rate in @listed { <li>{rate.details.name}</li> }
  </ul>
  if @is_adding { <NewRateDialog on.close={@is_adding = false}/> }
}
