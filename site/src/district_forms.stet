// The coordinator's forms for the list of districts.
import calls
import editing { Draft }
import icons { Icon }
import router
import widgets/dialog
import widgets/menus
import ../../src/districts { NamedDistrict }
import ./layout { Field, FormButtons, FormDialog }

pub view AddDistrictsDialog(on.close) {
  <FormDialog title="New districts" on.close={on.close()}>
    <form
      on.submit={
        await Server.districts.add(form)
        on.close()
      }
    >
      <div>
        <label>
          "Names, one on each line" <textarea name="names" rows="6" required autofocus></textarea>
        </label>
      </div>
      <p class="muted">"Each starts at Green."</p>
      <FormButtons submit="Add" on.cancel={on.close()}/>
    </form>
  </FormDialog>
}

pub view DistrictMenu(district: NamedDistrict) {
  // With `stopping_once`, her own renaming would stop her from removing it (stops.stet).
  live decision = calls.deciding_on(district)
  var is_renaming = false

  action remove() {
    skip if running

    if await dialog.confirm("Remove {district.name}?", accept: "Remove", is_destructive: true) {
      await Server.districts.remove(@decision.seen)
      router.push("/")
    }
  }

  <menus.Menu class="icon" aria-label="More">
    view label() { <Icon name={icons.ellipsis}/> }
    <menus.MenuItem on.click={@is_renaming = true}>"Rename district"</menus.MenuItem>
    <menus.MenuItem on.click={remove()}>"Remove district"</menus.MenuItem>
  </menus.Menu>
  if @is_renaming {
    <RenameDialog district={district} on.close={@is_renaming = false}/>
  }
}

view RenameDialog(district: NamedDistrict, on.close) {
  var draft = Draft.of(district.name)

  <FormDialog title="Rename {district.name}" on.close={on.close()}>
    <form
      edits={edit @draft}
      key={district.id}
      on.submit={
        await Server.districts.rename(district.id, form)
        on.close()
      }
    >
      <Field label="Name" value={edit @draft} required autofocus/>
      <FormButtons submit="Save" on.cancel={on.close()}/>
    </form>
  </FormDialog>
}
