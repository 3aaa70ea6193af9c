// The dialogs in which an auditor adds a factory, or edits one.
import editing { Draft }
import router
import text_search
import widgets/combobox { Option }
import widgets/dialog { Dialog }
import ../../src/factories
import ../../src/records { Details }
import ./layout { Field }

pub view NewFactoryDialog(on.close) {
  var draft = Draft<Details>.blank()

  <Dialog aria-label="Add a factory" on.close={on.close()}>
    <h2>"Add a factory"</h2>
    <form
      edits={edit @draft}
      key={1}
      on.submit={
        id = await Server.factories.add(form)
        router.push("/factories/{id}")
      }
    >
      <DetailsFields details={edit @draft}/>
      <footer>
        <button type="button" on.click={on.close()}>"Cancel"</button>
        <button class="primary">"Add"</button>
      </footer>
    </form>
  </Dialog>
}

pub view EditFactoryDialog(id: Text, details: Details, on.close) {
  var draft = Draft.of(details)

  <Dialog aria-label="Edit this factory" on.close={on.close()}>
    <h2>"Edit this factory"</h2>
    <form
      edits={edit @draft}
      key={id}
      on.submit={
        await Server.factories.update(id, form)
        on.close()
      }
    >
      <DetailsFields details={edit @draft}/>
      <label><input type="checkbox" checked={edit @draft.is_retired}/> "No longer audited"</label>
      <footer>
        <button type="button" on.click={on.close()}>"Cancel"</button>
        <button class="primary">"Save"</button>
      </footer>
    </form>
  </Dialog>
}

view DetailsFields(edit details: Draft<Details>) {
  var search = ""
  live zones = Server.factories.time_zones()
  live options = @zones.map(names => {
    names.map(zone_option).filter(option => text_search.contains(option.label, @search))
  })

  <Field label="Name" value={edit @details.name} required autofocus/>
  <Field label="Town and country" value={edit @details.place} required/>
  <div>
    <label>
      "Time zone"
      <combobox.SelectField
        value={edit @details.time_zone}
        options={@options}
        saved={@details.time_zone.value().map(zone_option)}
        placeholder="UTC"
        on.search={@search = value}
      />
    </label>
    <small class="muted">
      "Type the nearest big city. Visits and fixes are dated by its clock."
    </small>
  </div>
}

fn zone_option(name: Text) -> Option { Option { value: name, label: name.replace("_", " ") } }
