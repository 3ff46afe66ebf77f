// The form that mails someone an invitation.
import widgets/dialog
import ../../share/presses
import ../../src/people
import ../../src/roles { Role }
import ./layout { Field }

pub view InviteDialog(is_admin: Bool, on.close) {
  <dialog.Dialog aria-label="New invitation" on.close={on.close()}>
    <form
      on.submit={
        await Server.people.invite(form, _press: presses.new_id())
        on.close()
      }
    >
      <h2>"New invitation"</h2>
      <Field label="Their name" name="name" required autocomplete="off"/>
      <Field label="Their email" name="email" type="email" required autocomplete="off"/>
      <label>
        "Their role"
        <select name="role">
          for role in Role.all.filter(it => is_admin or it is :employee) key role {
            <option value={role}>{role.name}</option>
          }
        </select>
      </label>
      if is_admin {
        <p class="muted">"An admin can demote or disable any other admin, including you."</p>
      }
      <footer>
        <button type="button" on.click={on.close()}>"Cancel"</button>
        <button class="primary">"Invite"</button>
      </footer>
    </form>
  </dialog.Dialog>
}
