// The teacher's list of groups.
import router
import ../../src/groups
import ./layout { GroupTag, Shell }

view GroupsScreen() at "/groups" in Shell {
  live all_groups = await Server.groups.list()

  <title>"Groups"</title>
  <header>
    <hgroup>
      <h1>"Groups"</h1>
      <p>"Every group follows the same numbered lessons, on its own days."</p>
    </hgroup>
    <NewGroupForm/>
  </header>
  if @all_groups.is_empty() {
    <p class="empty">"Add your first group. Then enter its sessions, and choose who is in it."</p>
  }
  for group in @all_groups {
    <h2><a href="/groups/{group.id}"><GroupTag group={group}/></a></h2>
  }
}

view NewGroupForm() {
  <form
    class="row"
    on.submit={
      id = await Server.groups.add(form)
      form.reset()
      router.push("/groups/{id}")
    }
  >
    <div>
      <input name="name" aria-label="New group's name" placeholder="New group's name" required/>
    </div>
    <button class="primary">"Add group"</button>
  </form>
}
