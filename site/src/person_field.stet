import editing { Draft }
import text_search
import widgets/combobox { Option }
import ../../src/people { Person }

// Picks a marshal or a host. Anyone can join under any name, so each is shown with their address.
// A blank field offers nobody, since the list would cover Save just after it's been cleared.
pub view PersonField(
  label: Str,
  everyone: List<Person>,
  saved_id: Text?,
  edit chosen: Draft<Text?>,
) {
  var search = ""
  live matches = everyone
    .filter(person => not person.is_disabled)
    .map(option_for)
    .filter(option => text_search.contains(option.label, @search))

  <div>
    <label>
      {label}
      <combobox.SelectField
        value={edit @chosen}
        options={if @search.is_blank() { none } else { @matches }}
        saved={everyone.first_where(person => person.id == saved_id).map(option_for)}
        placeholder="Type a name, or leave blank"
        no_options="Nobody matches. They can join, or you can invite them under People."
        on.search={@search = value}
      />
    </label>
  </div>
}

fn option_for(person: Person) -> Option {
  Option { value: person.id, label: "{person.name} ({person.email})" }
}

pub fn person_among(everyone: [Person], id: Text?) -> read Person? {
  everyone.first_where(person => person.id == id)
}

// Goes just after a marshal's or a host's name.
pub view DisabledWarning() {
  " " <span class="badge warning">"Account disabled"</span>
}
