// The forms in which a factory describes a fix, and an auditor decides on it.
import calls { Seen }
import widgets/dialog
import widgets/toasts
import ../../share/checklist { Note }
import ../../src/findings { Standing }
import ../../src/records { FixText, Verdict }
import ./photos { Photo, PhotoPicker }

pub view FixForm(seen: Seen<Standing>) {
  var chosen = List<Photo>()

  fn send(text: FixText) {
    await Server.findings.send_fix(seen, text, @chosen.map(photo => photo.file))
    toasts.show("Your fix has been sent to the auditor.", kind: :success)
  }

  <form class="card" key={1} on.submit={await send(form)}>
    <div>
      <label>
        "Describe your fix"
        <textarea name="text" rows="4" required></textarea>
      </label>
      <small class="muted">
        "Say what you changed, and what will keep the problem from coming back. You can't edit this once it's sent."
      </small>
    </div>
    <PhotoPicker photos={edit @chosen}/>
    <footer><button class="primary">"Send to the auditor"</button></footer>
  </form>
}

pub view ReviewForm(seen: Seen<Standing>) {
  fn decide(verdict: Verdict, note: Note) {
    if verdict is :accepted {
      detail = "This closes the finding, and can't be undone."
      if not await dialog.confirm("Accept this fix?", detail: detail, accept: "Accept") { return }
    }

    await Server.findings.decide(seen, verdict, note)
    match verdict {
      :accepted => toasts.show("The fix has been accepted.", kind: :success)
      :returned => toasts.show("The fix has been returned to the factory.")
    }
  }

  <form class="card" key={1} on.submit={await decide(form)}>
    <div>
      <label>
        "Your note to the factory"
        <textarea name="note" rows="3"></textarea>
      </label>
      <small class="muted">"A note is needed if you return the fix."</small>
    </div>
    <footer>
      <button name="verdict" value="returned">"Return fix"</button>
      <button name="verdict" value="accepted" class="primary">"Accept fix"</button>
    </footer>
  </form>
}
