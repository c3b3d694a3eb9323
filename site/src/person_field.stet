import editing { Draft }
import text_search
import widgets/combobox
import ../../src/people { Person }
import ./person_views { Identity, person_among }

// Picks a marshal or a host. The field then has just their address, since a name could fill it. A
// blank field offers nobody, since the list would cover Save just after it's been cleared.
pub view PersonField(label: Str, everyone: List<Person>, edit chosen: Draft<Text?>) {
  live person = person_among(everyone, @chosen.value() else none)
  live text = @person?.email else @chosen.text()
  live is_searching = @person is none and not @text.is_blank()
  live enabled = everyone.filter(it => not it.is_disabled)
  live matches = @enabled.filter(it => text_search.contains("{it.name} {it.email}", @text))
  var before_search: Text? = none

  fn enter(typed: Str) {
    if not @is_searching { @before_search = @person?.id }
    if @enabled.first_where(it => it.email == typed) is some(named) {
      @chosen.set(named.id)
    } else if typed.is_blank() {
      @chosen.set(none)
    } else {
      editing.enter_invalid(edit @chosen, typed)
    }
  }

  <div>
    <label>
      {label}
      <combobox.Combobox
        text={@text}
        options={if @text.is_blank() { [] } else { @matches }}
        form-part={edit @chosen}
        form-problem={if @is_searching { "Choose one of the options." }}
        placeholder="Type a name, or leave blank"
        no_options="Nobody matches. They can join, or you can invite them under People."
        on.input={enter(value)}
        on.pick={@chosen.set(value.id)}
        on.keydown.escape={
          if @is_searching {
            @chosen.set(@before_search)
            event.prevent_default()
          }
        }
      >
        view row(option) { <Identity person={option}/> }
      </combobox.Combobox>
    </label>
    if @person is some(person) { <Identity person={person}/> }
  </div>
}
