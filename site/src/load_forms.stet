// The dialogs in which a developer loads a file of cases, and an analyst withdraws a load.
import uploads
import widgets/toasts
import ../../share/days
import ../../share/direction { isolated }
import ../../src/loads { ListedLoad }
import ../../src/previews { LoadEffect }
import ../../src/state { CalculatorId }
import ./facts
import ./form_parts { FormButtons, FormDialog, ReasonField }

data ChosenFile { name: Text, text: Text }

// This is twice what 10,000 of the longest lines take, and half of what the server accepts.
const max_file_bytes = 4_000_000

pub view LoadDialog(calculator: CalculatorId, name: Str, on.close) {
  var chosen: ChosenFile? = none
  var problem = ""

  action choose(files: List<File>) {
    restart if running

    file = files.first() else return
    (@chosen, @problem) = (none, "")
    if Files.size(file) > max_file_bytes {
      @problem = "That file is too large. One can have up to 10,000 lines of cases."
    } else if await Files.read_bytes(file) is some(bytes) {
      // The server names the line of any byte that isn't UTF-8.
      @chosen = ChosenFile { name: Files.name(file), text: bytes.utf8_lossy() }
    } else {
      @problem = "That file couldn't be read. Choose it again."
    }
  }

  <FormDialog title="Load cases" subject={isolated(name)} on.close={on.close()}>
    <div class="stack">
      <uploads.DropZone class="empty" on.files={choose(value)}>
        <p>
          "A CSV file with the headings Folio and Day, and up to 10,000 lines under them. Days are written 2027-02-12."
        </p>
        <uploads.FileButton accept=".csv,text/csv" multiple={false} on.files={choose(value)}>
          "Choose a file"
        </uploads.FileButton>
      </uploads.DropZone>
      if @chosen is some(file) {
        <LoadForm calculator={calculator} file={file} on.close={on.close()}/>
      } else {
        if not @problem.is_empty() {
          <p class="alert danger effect" role="status">{@problem}</p>
        }
        <footer><button type="button" on.click={on.close()}>"Cancel"</button></footer>
      }
    </div>
  </FormDialog>
}

view LoadForm(calculator: CalculatorId, file: ChosenFile, on.close) {
  live effect = Server.previews.load(calculator, file.text)
  live is_refused = @effect?.refusal is not none

  <form
    on.submit={
      count = await Server.loads.add(calculator, file.text)
      toasts.show("Loaded {count.with_noun("new case", "new cases")}.", kind: :success)
      on.close()
    }
  >
    <p class="file-name"><strong>{file.name}</strong></p>
    <p
      class="alert effect"
      class.danger={@is_refused}
      class.warning={(@effect?.reopened else 0) > 0}
      role="status"
    >
      if @effect is some(known) { "{sentence(known)}" } else { "Reading the file…" }
    </p>
    <footer>
      <button type="button" on.click={on.close()}>"Cancel"</button>
      <button class="primary" disabled={@effect is none or @is_refused}>"Load"</button>
    </footer>
  </form>
}

fn sentence(effect: LoadEffect) -> Text {
  if effect.refusal is some(why) {
    return "Nothing in this file can be loaded until it's mended. {why}"
  }

  new_cases = effect.new_cases.with_noun("case is", "cases are")
  "{new_cases} new, and {effect.reopened.with_noun("reviewed day", "reviewed days")} would reopen."
}

pub view WithdrawLoadDialog(listed: ListedLoad, on.close) {
  load = listed.load

  <FormDialog
    title="Withdraw a load"
    subject="#{listed.number}, by {isolated(listed.author)}"
    on.close={on.close()}
  >
    <form
      on.submit={
        await Server.loads.withdraw(listed.number, form)
        on.close()
      }
    >
      <p>
        "Its "
        <strong>
          "{facts.show_cases(load.count)}, of {days.show_span(load.first, load.last)},"
        </strong>
        " will be removed, along with any checks. No day's status changes."
      </p>
      <ReasonField/>
      <FormButtons accept="Withdraw" is_destructive={true} on.cancel={on.close()}/>
    </form>
  </FormDialog>
}
