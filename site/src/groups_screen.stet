// The teacher's list of groups.
import locale
import router
import ../../share/presses
import ../../src/groups { GroupDetails }
import ./layout { Shell }

view GroupsScreen() at "/groups" in Shell {
  live all_groups = await Server.groups.list()

  <title>"Groups"</title>
  <header>
    <hgroup>
      <h1>"Groups"</h1>
      <p>"Every group follows the same numbered lessons, on its own days."</p>
    </hgroup>
    <NewGroupForm/>
  </header>
  if @all_groups.is_empty() {
    <p class="empty">"Add your first group. Then enter its sessions, and choose who is in it."</p>
  }
  <div class="group-cards">
    for group in @all_groups key group.label.id { <GroupCard group={group}/> }
  </div>
}

view GroupCard(group: GroupDetails) {
  <a class="card stack tile tint-{group.label.hue}" href="/groups/{group.label.id}">
    <h2>{group.label.name}</h2>
    <p>
      "{group.members.size.with_noun("member", "members")} · "
      "{group.session_count.with_noun("session", "sessions")}"
    </p>
    <small class="muted">{locale.list(group.members.map(member => member.name))}</small>
  </a>
}

view NewGroupForm() {
  <form
    class="row"
    on.submit={
      id = await Server.groups.add(form, _press: presses.new_id())
      form.reset()
      router.push("/groups/{id}")
    }
  >
    <div>
      <input name="name" aria-label="New group's name" placeholder="New group's name" required/>
    </div>
    <button class="primary">"Add group"</button>
  </form>
}
