import test_tabs { css }
import server/scenarios
import ./account { signed_in }
import ./main { play }

test "a teacher adds groups, each with a name of its own" with scenarios, test_tabs {
  play(() => {
    teacher = signed_in("admin")
    tab = teacher.open_tab("/")
    for name in ["Érable", "Bouleau", " érable"] {
      tab.visit("/groups")
      tab.type("New group's name", name)
      tab.click("Add group")
    }

    expect tab.is_visible("Another group already has that name.")
    expect tab.texts(css("main h2")) == ["Érable", "Bouleau"]
    expect teacher.send(Server.groups.list()).map(group => group.hue) == [1, 2]
  })
}

test "a group can't be renamed to another's name" with scenarios {
  play(() => {
    teacher = signed_in("admin")
    (oak, _) = (teacher.send(Server.groups.add("Oak")), teacher.send(Server.groups.add("Elm")))
    expect teacher.send(Server.groups.rename(oak, Edit.of("Oak", "elm"))) fails e
      and e.message == "Another group already has that name."
    expect teacher.send(Server.groups.rename(oak, Edit.of("Oak", "OAK"))) == "OAK"
  })
}
