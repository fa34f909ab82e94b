// Marking a stretch as reviewed, and taking that back.
import calls
import time { Date }
import widgets/toasts
import ../../share/days
import ../../src/reports { Stretch }
import ../../src/reviews
import ../../src/state { Pair }
import ./form_parts { Field, FormButtons, FormDialog, ReasonField }

pub view ReviewPanel(pair: Pair, stretch: Stretch, today: Date, may_review: Bool) {
  // Whichever form is showing, a press is stopped once if someone else has changed the stretch.
  live decision = calls.deciding_on(stretch)
  var is_taking_back = false

  if stretch.standing is :reviewed(_) {
    <p class="alert success">"The work of these days has been checked."</p>
    if may_review {
      <button on.click={@is_taking_back = true}>"Take back this review"</button>
    }
  } else if not may_review {
    <p class="alert">"These days are waiting for an analyst."</p>
  } else if stretch.first >= today {
    <p class="alert">"Today can't be reviewed until it's over."</p>
  } else {
    <form
      key="{pair.rate} {pair.calculator}"
      on.submit={
        await Server.reviews.mark(pair, @decision.seen, form)
        form.reset()
        toasts.show("Marked as reviewed.", kind: :success)
      }
    >
      <ReviewFields stretch={stretch} today={today}/>
      <button class="primary">"Mark as reviewed"</button>
    </form>
  }

  if @is_taking_back {
    span = days.show_span(stretch.first, stretch.last)
    <FormDialog title="Take back this review" subject={span} on.close={@is_taking_back = false}>
      <form
        on.submit={
          await Server.reviews.take_back(pair, @decision.seen, form)
          @is_taking_back = false
        }
      >
        <p>"These days will be reopened. The review stays in the journal."</p>
        <ReasonField/>
        <FormButtons accept="Take back" is_destructive={true} on.cancel={@is_taking_back = false}/>
      </form>
    </FormDialog>
  }
}

view ReviewFields(stretch: Stretch, today: Date) {
  last = min(stretch.last, today.plus_days(-1) else today)

  <div class="field-pair">
    <Field label="From" name="first" type="date" value="{stretch.first}" required/>
    <Field label="Through" name="last" type="date" value="{last}" required/>
  </div>
  <small class="muted">
    "Narrow these if you've checked only some of the days."
    if last < stretch.last { " Today can't be reviewed until it's over." }
  </small>
  <div>
    <label>
      "What was checked"
      <textarea
        name="note"
        rows="3"
        placeholder="Which cases, and what came of it"
        required
      ></textarea>
    </label>
  </div>
}
