// Small parts that several steps use.
import icons { Icon }
import locale
import ../rules/policy { Policy }
import ../rules/report { PersonNumber, Report }

// Each person keeps one of the style sheet's six colors.
pub fn hue_of(number: PersonNumber) -> Int { (number - 1) % 6 + 1 }

pub fn name_and_time(policy: Policy) -> Text {
  at = policy.saved_at else return policy.terms.name
  "{policy.terms.name} (saved {locale.date_time(at)})"
}

pub view RemoveButton(what: Str, on.remove) {
  <button class="ghost icon" aria-label="Remove {what}" on.click={on.remove()}>
    <Icon name={icons.trash_2}/>
  </button>
}

pub view PersonSelect(label: Str, report: Report, chosen: PersonNumber?, on.choose: PersonNumber?) {
  <label>
    {label}
    <select value={chosen} on.change={on.choose(value)}>
      <option value="">"Not chosen"</option>
      for number, _ in report.people { <option value="{number}">{report.name_of(number)}</option> }
    </select>
  </label>
}
