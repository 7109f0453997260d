// Where a recruiter chooses a spreadsheet, reads what it would add, and confirms that.
import calls { Seen }
import icons { Icon }
import locale
import router
import uploads
import widgets/toasts
import ../../share/readiness { Check }
import ../../share/sheet_format { blank_sheet, max_bytes, max_people, too_big }
import ../../src/academy
import ../../src/account
import ../../src/import_preview { Preview }
import ../../src/imports
import ./academy_form { NoAcademy }
import ./import_outcome { Outcome }
import ./layout { Shell }

view ImportScreen() at "/import" in Shell {
  live me = await Server.account.me()
  live roster = await Server.academy.roster()

  <title>"Import"</title>
  if not @me.may_recruit {
    <div class="empty"><h1>"Only a recruiter or the chief can import."</h1></div>
  } else if @roster is some(roster) {
    <Heading checks={roster.checks}/>
    <Importer/>
  } else {
    <NoAcademy may_command={@me.may_command}/>
  }
}

view Heading(checks: List<Check>) {
  live optional = locale.list(sheet_format.columns(checks)[1..].map(column => column.heading()))

  <header>
    <hgroup>
      <h1>"Import from a spreadsheet"</h1>
      <p>"Each row is one person. It needs a Name, and can have {@optional}."</p>
    </hgroup>
    <button
      on.click={Files.download(
        Files.from_bytes("blank-sheet.csv", "text/csv", blank_sheet(checks))
      )}
    >
      <Icon name={icons.download}/>"Download a blank sheet"
    </button>
  </header>
}

// `bytes` is kept, so that what's confirmed is what was previewed, even if the file is saved again.
type Stage =
  | choosing
  | reading
  | refused(reason: Text)
  | previewed(bytes: List<u8>, preview: Preview)

view Importer() {
  var file_name = ""
  var stage = Stage.choosing
  var was_stopped = false

  fn preview(bytes: List<u8>) -> Stage {
    shown = await Server.imports.preview(bytes) catch e { return :refused(e.message) }
    :previewed(bytes, shown)
  }

  action choose(files: List<File>) {
    restart if running

    (@stage, @was_stopped) = (:reading, false)
    @file_name = files.map(file => Files.name(file)).join(", ")
    @stage = match files {
      [file] if Files.size(file) > max_bytes => :refused(too_big)
      [file] => if await Files.read_bytes(file) is some(bytes) {
        await preview(bytes)
      } else {
        :refused("That file can't be read. Save it, and choose it again.")
      }
      else => :refused("Choose one file at a time.")
    }
  }

  action confirm(bytes: List<u8>, shown: Preview) {
    skip if running

    // allow(unchecked-edit): The preview is kept in a var, which no refresh changes.
    seen = Seen.of(shown.findings.additions.map(it => it.change))
    summary = await Server.imports.confirm(bytes, seen) catch e {
      if e.code is not some("changed_elsewhere" | "has_problems") { fail e }
      fresh = await preview(bytes)
      (@stage, @was_stopped) = (fresh, true)
      return
    }

    if summary is some(line) { toasts.show("{line}.", kind: :success) }
    router.push("/")
  }

  <uploads.DropZone class="sheet-drop" on.files={if not confirm.running { choose(value) }}>
    <uploads.FileButton
      accept=".csv,text/csv"
      multiple={false}
      class.primary={@stage is :choosing}
      disabled={confirm.running}
      on.files={choose(value)}
    >
      <Icon name={icons.file_spreadsheet}/>"Choose a file"
    </uploads.FileButton>
    <div>
      <strong>
        if @stage is :choosing { "Or drop one here" } else { {@file_name} }
      </strong>
      <small>
        "In Excel, save it as “CSV UTF-8”, with up to {max_people.with_commas()} people and 2 MB. Write the day of a pass as 2027-02-10, 2/10/2027 or 2/10/27."
      </small>
    </div>
  </uploads.DropZone>
  if @was_stopped {
    <p class="alert warning" role="alert">
      "Nothing was saved, because what this file would save has changed since your preview."
      if @stage is :previewed(_, _) { " This is a fresh one." }
    </p>
  }
  match @stage {
    :choosing => {}
    :reading => <p class="muted" role="status">"Reading it…"</p>
    :refused(reason) => <p class="alert danger" role="alert">{reason}</p>
    :previewed(bytes, shown) => <Outcome preview={shown}>
      <button class="primary" disabled={confirm.running} on.click={confirm(bytes, shown)}>
        "Confirm the import"
      </button>
    </Outcome>
  }
}
