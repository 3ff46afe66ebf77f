// An employee's first screen, and the same lessons as a teacher sees them.
import ../../src/account
import ../../src/timetable
import ./layout { GroupTag, Shell }
import ./lesson_list { LessonList }

view HomeScreen() at "/" in Shell {
  live mine = await Server.timetable.mine()

  <title>"My lessons"</title>
  <hgroup>
    <h1>"Bonjour, {@mine.name}"</h1>
    if @mine.group is some(group) { <p>"Your regular group is " <GroupTag group={group}/></p> }
  </hgroup>
  if @mine.group is none {
    <p class="empty">"Your lessons will be here once the teacher has put you in a group."</p>
  }
  <LessonList timetable={@mine}/>
}

view PersonScreen(id: Text) at "/people/{id}" in Shell {
  live theirs = await Server.timetable.of(id)

  <title>"{@theirs.name}'s lessons"</title>
  <hgroup>
    <h1>"{@theirs.name}'s lessons"</h1>
    <p>
      if @theirs.group is some(group) {
        "Regular group: " <GroupTag group={group}/>
      } else {
        "Not in a group"
      }
    </p>
  </hgroup>
  <LessonList timetable={@theirs}/>
}
