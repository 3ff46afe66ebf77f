// An employee's first screen, and the same lessons as a teacher sees them.
import icons { Icon }
import router
import ../../src/account
import ../../src/notices { Notice }
import ../../src/timetable
import ./layout { GroupTag, Shell }
import ./lesson_list { LessonList }

view HomeScreen() at "/" in Shell {
  live mine = await Server.timetable.mine()
  live news = await Server.notices.mine()
  live me = await Server.account.me()

  task send_teacher_on {
    if @me.is_teacher and @mine.group is none { router.replace("/week") }
  }

  <title>"My lessons"</title>
  <hgroup>
    <h1>"Bonjour, {@mine.name}"</h1>
    if @mine.group is some(group) { <p>"Your regular group is " <GroupTag group={group}/></p> }
  </hgroup>
  for notice in @news { <NoticeRow notice={notice}/> }
  if @mine.group is none and not @me.is_teacher {
    <p class="empty">"Your lessons will be here once the teacher has put you in a group."</p>
  }
  <LessonList timetable={@mine}/>
}

view NoticeRow(notice: Notice) {
  <div class="alert primary notice">
    <Icon name={icons.bell}/>
    <p>{notice.text}</p>
    <button
      class="ghost small"
      aria-label="Dismiss: {notice.text}"
      on.click={await Server.notices.dismiss(notice.id)}
    >
      "Dismiss"
    </button>
  </div>
}

view PersonScreen(id: Text) at "/people/{id}" in Shell {
  live theirs = await Server.timetable.of(id)

  <title>"{@theirs.name}'s lessons"</title>
  <hgroup>
    <h1>"{@theirs.name}'s lessons"</h1>
    <p>
      if @theirs.group is some(group) {
        "Regular group: " <GroupTag group={group}/>
      } else {
        "Not in a group"
      }
    </p>
  </hgroup>
  <LessonList timetable={@theirs}/>
}
