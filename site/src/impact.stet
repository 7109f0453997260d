// What an edit would do to the list, shown before it's saved.
import locale
import ../../share/roster { Roster }
import ./wording { by_name }

const most_names = 5

pub view Impact(saved: Roster, edited: Roster) {
  live caught_out = by_name(
    saved.entries.filter(
      entry => saved.verdict(entry) is :ready and edited.verdict(entry) != :ready
    )
  )

  if @caught_out.is_empty() and edited.count(:ready) == saved.count(:ready) { return }
  <p class="alert impact" class.warning={not @caught_out.is_empty()} role="status">
    "{edited.count(:ready)} would be ready, instead of {saved.count(:ready)}."
    if not @caught_out.is_empty() {
      " This sends back {some_names(@caught_out.map(entry => entry.name))}."
    }
  </p>
}

fn some_names(names: [Text]) -> Text {
  if names.size <= most_names { return locale.list(names) }
  "{names[..most_names].join(", ")} and {names.size - most_names} more"
}
