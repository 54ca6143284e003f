// The state's districts.
import ../../src/districts
import ./layout { Shell }

view DistrictsScreen() at "/" in Shell {
  live listed = await Server.districts.list()

  <h1>"Districts"</h1>
  <ul class="list">
    for district in @listed { <li>{district.name}</li> }
  </ul>
  <form
    on.submit={
      await Server.districts.add(form)
      form.reset()
    }
  >
    <label>"Names" <textarea name="names" required></textarea></label>
    <button class="primary">"Add"</button>
  </form>
}
