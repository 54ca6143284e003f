// Inviting someone, and changing their role or district.
import editing { Draft }
import widgets/toasts
import ../../src/districts { NamedDistrict }
import ../../src/people { Assignment, Person }
import ../../src/roles { Role }
import ./layout { Field, FormButtons, FormDialog }

pub view InvitationDialog(places: List<NamedDistrict>, on.close) {
  var draft = Draft.of(Assignment {})

  <FormDialog title="Invite someone" on.close={on.close()}>
    <form
      edits={edit @draft}
      key={1}
      on.submit={
        await Server.people.invite(form)
        toasts.show("The invitation is on its way.", kind: :success)
        on.close()
      }
    >
      <Field label="Their name" name="name" required autocomplete="off"/>
      <Field label="Their email" name="email" type="email" required autocomplete="off"/>
      <AssignmentFields assignment={edit @draft} places={places}/>
      <FormButtons submit="Send invitation" on.cancel={on.close()}/>
    </form>
  </FormDialog>
}

pub view AssignmentDialog(person: Person, places: List<NamedDistrict>, on.close) {
  var draft = Draft.of(person.assignment)

  <FormDialog title={person.name} on.close={on.close()}>
    <form
      edits={edit @draft}
      key={person.id}
      on.submit={
        await Server.people.assign(person.id, form)
        on.close()
      }
    >
      <AssignmentFields assignment={edit @draft} places={places}/>
      <FormButtons submit="Save" on.cancel={on.close()}/>
    </form>
  </FormDialog>
}

view AssignmentFields(edit assignment: Draft<Assignment>, places: List<NamedDistrict>) {
  <label>
    "Their role"
    <select value={edit @assignment.role}>
      for role in Role.all { <option value={role.name}>{role.label}</option> }
    </select>
  </label>
  if @assignment.role.value() is some(:coordinator) {
    <p class="muted">
      "A coordinator sets every district's level, and can demote or disable any other, including you."
    </p>
  } else {
    <label>
      "Their district"
      <select value={edit @assignment.district_id}>
        <option value="">"Not posted"</option>
        for place in places { <option value={place.id}>{place.name}</option> }
      </select>
    </label>
  }
}
