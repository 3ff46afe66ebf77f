// The steps under "Try it" in README.md.
import test_tabs { css, open_tab }
import server/scenarios
import ./account { sign_in_by_form }
import ./main { play }

test "the example leads from an empty server to a makeup on the teacher's list"
    with scenarios, test_tabs {
  play(() => {
    tab = open_tab("/")
    sign_in_by_form(tab, "admin", "a-password")
    for (group, first_date) in [("Oak", "2027-03-02"), ("Elm", "2027-03-03")] {
      tab.click("Groups")
      tab.type("New group's name", group)
      tab.click("Add group")
      tab.click("Add sessions")
      tab.type("Last lesson", "2")
      tab.type("First date", first_date)
      tab.type("Starts", "12:00")
      tab.type("Ends", "13:00")
      tab.click("Add to the schedule")
    }

    tab.click("People")
    for (name, group) in [("Ann", "Oak"), ("Bo", "Elm")] {
      tab.click("Invite someone")
      tab.type("Their name", name)
      tab.type("Their email", "{name.lower_ascii()}@example.com")
      tab.click("Invite")
      tab.click("{name}'s group")
      tab.click(css("[role=option]", text: group))
    }

    tab.click("Bo")
    tab.click("Can't make it (lesson 1)")
    tab.click("Give up my seat")

    tab.click("People")
    tab.click("Ann")
    tab.click("Can't make it (lesson 1)")
    tab.click("Take a chair with Elm")

    tab.click("Groups")
    tab.click(css("h2", text: "Elm"))
    tab.click("Lesson 1")
    expect tab.texts(css(".attending a")) == ["Ann"] and tab.texts(css(".absent a")) == ["Bo"]
    expect tab.texts(css(".attending small")) == ["In Bo's seat, from Oak"]
    expect tab.texts(css(".attending .badge")) == ["Makeup"]
  })
}
