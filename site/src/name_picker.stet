// The field in which a recruiter picks who passed, by typing their names.
import calls
import locale
import text_search
import widgets/combobox { Option }
import ../../share/roster { Entry }
import ../../share/typed_text { name_key, tidy }

const max_options = 50

// `key` is their `name_key`, which is worked out once, and not at each keystroke.
data Known { entry: Entry, key: Text }

// `obstacle` says why the person who is named can't be picked. There are no options then.
pub data Offer { options: List<Option> = [], obstacle: Text? = none }

// Whom a typed text offers. Enter picks the first, so a whole name puts that person first, or
// offers nobody if they can't be picked. Anything else offers those whose names contain it.
fn offer_for(typed: Str, everyone: [Known], chosen: [Option]) -> Offer {
  named = whose_name(everyone, typed)
  if named is some(entry) {
    if not entry.status.is_on_list() {
      return Offer { obstacle: "{entry.name} has withdrawn, so they can't be picked." }
    }

    if chosen.any(option => option.value == entry.id) {
      return Offer { obstacle: "{entry.name} is already picked." }
    }
  }

  part = tidy(typed)
  var options = List<Option>()
  for Known { entry, .. } in everyone {
    if not entry.status.is_on_list() or entry.id == named?.id { continue }
    if text_search.contains(tidy(entry.name), part) { options.push(option_for(entry)) }
  }

  locale.sort_by(edit options, option => option.label)
  if named is some(entry) { options.insert(0, option_for(entry)) }
  options.truncate(max_options)
  Offer { options }
}

// The person whose whole name is typed. Of two who were saved alike, it's the one who is spelled
// that way, and failing that, one who is on the list.
fn whose_name(everyone: [Known], typed: Str) -> Entry? {
  key = name_key(typed)
  if key == "" { return none }
  alike = everyone.filter(it => it.key == key).map(it => it.entry)
  spelled_so = alike.filter(entry => tidy(entry.name) == tidy(typed))
  closest = if spelled_so.is_empty() { alike } else { spelled_so }
  closest.first_where(entry => entry.status.is_on_list()) else closest.first()
}

fn known(entry: Entry) -> Known { Known { entry, key: name_key(entry.name) } }
fn option_for(entry: Entry) -> Option { Option { value: entry.id, label: entry.name } }

// What has been typed and picked. A form makes one of these, and draws it with `NamePicker`.
pub helper picking(entries: List<Entry>) {
  pub var chosen: List<Option> = []
  var typed = ""
  live everyone = entries.map(known)
  pub live offer = offer_for(@typed, @everyone, @chosen)

  pub fn search(text: Str) { @typed = text }
  pub fn choose(options: [Option]) { @chosen = options }

  // Only those who have been picked are sent, so a name that's only typed would be left out.
  pub fn refuse_unpicked_name() {
    if @typed.is_blank() { return }
    advice = if @offer.obstacle is none {
      "Pick “{@typed}” from the list, or clear it."
    } else {
      "Clear “{@typed}” to go on."
    }

    fail calls.invalid(advice, field: "candidate_ids")
  }
}

// The form gets the ids of those who are picked, as `candidate_ids`.
pub view NamePicker(picker: picking) {
  <div class="labeled">
    <label for="who-passed">"Who passed"</label>
    <combobox.MultiSelect
      id="who-passed"
      name="candidate_ids"
      placeholder="Type a name"
      no_options={picker.offer.obstacle else "Nobody on the list has that name."}
      chosen={picker.chosen}
      options={picker.offer.options}
      on.search={picker.search(value)}
      on.change={picker.choose(value)}
    />

    // The list says this too, but it closes when the focus leaves the field.
    if picker.offer.obstacle is some(reason) { <p class="alert warning" role="alert">{reason}</p> }
  </div>
}
