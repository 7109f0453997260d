// The class that's being recruited for.
import icons { Icon }
import ../../share/roster { Roster }
import ../../src/account { Me }
import ../../src/classes
import ./academy_form { AcademyEditor, NoAcademy }
import ./enrollment { EnrollButton, PastClasses }
import ./layout { Shell }
import ./seats { Seats }
import ./warnings { Warnings }
import ./wording
import ../../src/academy

view AcademyScreen() at "/academy" in Shell {
  live me = await Server.account.me()
  live roster = await Server.academy.roster()
  live past = await Server.classes.past()

  <title>"Academy"</title>
  if @roster is some(roster) {
    <Heading roster={roster} me={@me}/>
    <Warnings roster={roster}/>
    <Seats roster={roster} may_command={@me.may_command}/>
    <PastClasses past={@past}/>
  } else {
    <NoAcademy may_command={@me.may_command}/>
  }
}

view Heading(roster: Roster, me: Me) {
  var is_editing = false

  <header>
    <hgroup><h1>{roster.academy.name}</h1><p>{wording.start_line(roster)}</p></hgroup>
    if me.may_command {
      <div class="row">
        <button on.click={@is_editing = true}>
          <Icon name={icons.pencil}/>"Edit date and seats"
        </button>
        if roster.academy.starts <= roster.today { <EnrollButton roster={roster}/> }
      </div>
    }
  </header>
  if @is_editing {
    <AcademyEditor roster={roster} on.close={@is_editing = false}/>
  }
}
