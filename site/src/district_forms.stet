// The coordinator's forms for the list of districts.
import ../../src/districts
import ./layout { FormButtons, FormDialog }

pub view AddDistrictsDialog(on.close) {
  <FormDialog title="New districts" on.close={on.close()}>
    <form
      on.submit={
        await Server.districts.add(form)
        on.close()
      }
    >
      <div>
        <label>
          "Names, one on each line" <textarea name="names" rows="6" required autofocus></textarea>
        </label>
      </div>
      <p class="muted">"Each starts at Green."</p>
      <FormButtons submit="Add" on.cancel={on.close()}/>
    </form>
  </FormDialog>
}
