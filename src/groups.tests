import test_tabs { css }
import server/scenarios
import ./account { signed_in }
import ./main { play }
import ./people { invited }

test "a teacher adds groups, each with a name of its own" with scenarios, test_tabs {
  play(() => {
    teacher = signed_in("admin")
    tab = teacher.open_tab("/")
    for name in ["Érable", "Bouleau", " érable"] {
      tab.visit("/groups")
      tab.type("New group's name", name)
      tab.click("Add group")
    }

    expect tab.is_visible("Another group already has that name.")
    expect tab.texts(css("main h2")) == ["Érable", "Bouleau"]
    expect teacher.send(Server.groups.list()).map(group => group.label.hue) == [1, 2]
  })
}

test "a group can't be renamed to another's name" with scenarios {
  play(() => {
    teacher = signed_in("admin")
    (oak, _) = (teacher.send(Server.groups.add("Oak")), teacher.send(Server.groups.add("Elm")))
    expect teacher.send(Server.groups.rename(oak, Edit.of("Oak", "elm"))) fails e
      and e.message == "Another group already has that name."
    expect teacher.send(Server.groups.rename(oak, Edit.of("Oak", "OAK"))) == "OAK"
  })
}

test "a teacher puts people in a group, which can only be deleted once it's empty"
    with scenarios, test_tabs {
  play(() => {
    (teacher, _, _) = (signed_in("admin"), invited("bo"), invited("ann"))
    oak = teacher.send(Server.groups.add("Oak"))
    tab = teacher.open_tab("/people")
    for name in ["bo", "ann"] {
      tab.click("{name}'s group")
      tab.click(css("[role=option]", text: "Oak"))
    }

    tab.visit("/groups/{oak}")
    expect tab.texts(css(".members a")) == ["ann", "bo"] and not tab.is_visible("Delete group")
    expect teacher.send(Server.groups.delete(oak)) fails e and e.message.contains("has members")

    tab.visit("/people")
    tab.click("bo's group")
    tab.click("No group")
    tab.click("Change group")
    tab.click("Manage ann@example.com")
    tab.click("Disable account")
    tab.click("Disable")
    tab.visit("/groups/{oak}")
    tab.click("Delete group")
    expect tab.address() == "/groups" and tab.count(css("main h2")) == 0
  })
}
