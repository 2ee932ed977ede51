import icons { Icon }
import widgets/combobox
import widgets/dialog
import ../rules/labels { labels_of }
import ../rules/questions { is_mentioned }
import ../rules/report { Harm, Involvement, Person, PersonNumber, Relation, Report }
import ./controls { PersonSelect, RemoveButton, hue_of }

pub view PeopleStep(edit report: Report) {
  fn add() {
    number = @report.add_person(Person {})
    Window.focus("name-{number}")
  }

  action remove(number: PersonNumber) {
    skip if running

    detail = if is_mentioned(@report, number) {
      "Their name is still in what you wrote. Once they're off the list, shared copies will no longer withhold it."
    } else {
      "Their details and any injury will be taken off the report."
    }

    if await dialog.confirm(
      "Remove {@report.name_of(number)}?",
      detail: detail,
      accept: "Remove",
      is_destructive: true,
    ) {
      @report.remove_person(number)
    }
  }

  for number, label in labels_of(@report) {
    <PersonCard
      number={number}
      label={label}
      name={@report.name_of(number)}
      person={edit @report.people[number]}
      on.remove={remove(number)}
    />
  }
  if @report.people.is_empty() {
    <p class="nothing-yet">"Nobody is listed yet, so no name would be withheld."</p>
  }
  <button class="add" on.click={add()}><Icon name={icons.user_plus}/>"Add a person"</button>
  if not @report.people.is_empty() {
    <PersonSelect
      label="Who is writing this report?"
      report={@report}
      chosen={@report.author}
      on.choose={@report.author = value}
    />
  }
}

view PersonCard(number: PersonNumber, label: Str, name: Str, edit person: Person, on.remove) {
  <section class="entry" id="person-{number}" aria-label={name} data-hue={hue_of(number)}>
    <header>
      <h3>{name}</h3>
      <small class="muted">"Shared as " <span class="tag">{label}</span></small>
      <RemoveButton what={name} on.remove={on.remove()}/>
    </header>
    <div class="fields">
      <label>
        "Full name" <input id="name-{number}" autocomplete="off" value={edit @person.name}/>
      </label>
      <label>
        "Role" <input id="role-{number}" placeholder="Such as driver" value={edit @person.role}/>
      </label>
      <Nicknames number={number} nicknames={edit @person.nicknames}/>
      <label>
        "On site as"
        <select value={edit @person.relation}>
          for relation in Relation.all { <option value={relation.name}>{relation.label}</option> }
        </select>
      </label>
      <label>
        "Part in it"
        <select value={edit @person.involvement}>
          for involvement in Involvement.all {
            <option value={involvement.name}>{involvement.label}</option>
          }
        </select>
      </label>
      <label>
        "Outcome"
        <select value={edit @person.harm}>
          for harm in Harm.all { <option value={harm.name}>{harm.label}</option> }
        </select>
      </label>
    </div>
    if not label.starts_with(@person.role.trim()) {
      <p class="alert warning">
        "This role has a listed name in it, so shared copies leave it out."
      </p>
    }
    if @person.harm != :unhurt {
      <label>
        "Injury, for the full record only" <input value={edit @person.injury}/>
      </label>
    }
  </section>
}

view Nicknames(number: PersonNumber, edit nicknames: List<Text>) {
  // What's being typed is saved as the last nickname, but has no chip until it's entered.
  var typed = ""
  var pending: Text? = none
  live entered = @nicknames.filter(nickname => nickname != @pending)

  fn save(chips: List<Text>) {
    is_new = not @typed.is_empty() and not chips.has(@typed)
    @nicknames = if is_new { chips + [@typed] } else { chips }
    @pending = if is_new { @typed } else { none }
  }

  <div class="nicknames">
    <label for="nicknames-{number}">"Nicknames"</label>
    <combobox.MultiSelect
      id="nicknames-{number}"
      placeholder={if @nicknames.is_empty() { "Separate with commas" }}
      allows_custom={true}
      options={[]}
      no_options=""
      chosen={@entered.map(nickname => combobox.Option { value: nickname, label: nickname })}
      on.search={
        @typed = value.trim()
        save(copy @entered)
      }
      on.change={save(value.map(option => option.value))}
    />
  </div>
}
