// The dialog in which an auditor gives a factory more time.
import calls
import locale
import time { Date }
import widgets/dialog { Dialog }
import widgets/toasts
import ../../share/deadlines { days_after, longest_extension_days }
import ../../src/extensions { Extendable }
import ../../src/findings { Standing }
import ./layout { Field }

pub view ExtendButton(standing: Standing, deadline: Date, today: Date) {
  live decision = calls.deciding_on(Extendable { standing, deadline })
  var is_open = false

  <button class="screen-only" on.click={@is_open = true}>"Extend the deadline"</button>
  if @is_open {
    <Dialog aria-label="More time" on.close={@is_open = false}>
      <h2>"Extend the deadline"</h2>
      // The key is the visit's stamp, so the form starts afresh if that visit is replaced.
      <form
        key={standing.recorded_at}
        on.submit={
          await Server.extensions.extend(@decision.seen, form)
          toasts.show("The deadline has been extended.", kind: :success)
          @is_open = false
        }
      >
        <p>"The deadline is {locale.date(deadline, :long)}. An extension can't be taken back."</p>
        <Field
          label="New deadline"
          name="until"
          type="date"
          min="{max(today, days_after(deadline, 1))}"
          max="{days_after(today, longest_extension_days)}"
          required
          autofocus
        />
        <div>
          <label>"Your reason" <textarea name="reason" rows="3" required></textarea></label>
          <small class="muted">"The factory can read this."</small>
        </div>
        <footer>
          <button type="button" on.click={@is_open = false}>"Cancel"</button>
          <button class="primary">"Extend it"</button>
        </footer>
      </form>
    </Dialog>
  }
}
