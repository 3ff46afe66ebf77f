// What the screens share.
import avatar { Avatar }
import icons { Icon }
import router
import widgets/dialog
import widgets/toasts
import ../../src/account
import ../../src/groups { GroupLabel }
import ./sign_in { SignInAgain }

// Goes around every screen.
pub view Layout(children: view()) {
  <title>"Rattrapage"</title>
  if Server.session_ended { <SignInAgain/> }

  // An invisible screen keeps its typing and its scroll position.
  <div class.signed-out={Server.session_ended}>children()</div>

  // The last title wins, and the screen's may be private.
  if Server.session_ended { <title>"Sign in again"</title> }
}

pub view VisitorLayout(children: view()) in Layout { <main class="flow narrow">children()</main> }

// Goes around the screens that need an account.
pub view Shell(children: view()) in Layout {
  live me = await Server.account.me()

  // Chairs come and go as colleagues change their plans.
  task live { await Server.follow_changes() }

  <div class="shell">
    <header>
      <a class="brand" href="/"><Icon name={icons.armchair}/>"Rattrapage"</a>
      if @me.is_teacher { <TeacherNav/> }
      <div class="row end">
        <a class="button ghost" href="/account" aria-label="Your account">
          <Avatar name={@me.name}/>
          <span class="wide-only">{@me.name}</span>
        </a>
        <button class="ghost" on.click={Server.sign_out("/")}>"Sign out"</button>
      </div>
    </header>
    <main class="flow">children()</main>
  </div>
  <dialog.ConfirmDialog/>
  <toasts.ToastList/>
}

view TeacherNav() {
  live section = router.segments().first() else ""

  <nav>
    <a href="/week" aria-current={if @section == "week" { "page" }}>
      <Icon name={icons.calendar_days}/>
      "Schedule"
    </a>
    <a href="/groups" aria-current={if @section == "groups" { "page" }}>
      <Icon name={icons.shapes}/>
      "Groups"
    </a>
    <a href="/people" aria-current={if @section == "people" { "page" }}>
      <Icon name={icons.users}/>
      "People"
    </a>
  </nav>
}

// An input and its label. If what's typed is refused, Stet puts the reason after the label, inside
// the div.
pub view Field(label: Str, ...input) {<div><label>{label} <input .../></label></div>}

// The days of a closure or a vacation.
pub view PeriodFields() {
  <div class="fields">
    <Field label="First day" name="first_day" type="date" required/>
    <Field label="Last day (optional)" name="last_day" type="date"/>
  </div>
}

pub view GroupTag(group: GroupLabel) {
  <span class="group-tag tint-{group.hue}">{group.name}</span>
}
