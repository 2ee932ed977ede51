// Small parts that several steps use.
import icons { Icon }
import locale
import ../rules/policy { Policy }
import ../rules/report { PersonNumber, Report }

// Each person keeps one of the style sheet's six colors.
pub fn hue_of(number: PersonNumber) -> Int { (number - 1) % 6 + 1 }

pub fn name_and_time(policy: Policy) -> Text {
  at = policy.saved_at else return policy.terms.name
  "{policy.terms.name} (saved {locale.date_time(at)})"
}

const double_click_ms = 500.0

// In a list that's drawn by position, this button stays put and stands for the next row, so it
// drops the rest of a double click itself. The browser's count misses one if the hand slips.
pub view RemoveButton(what: Str, on.remove) {
  var clicked_at: F64? = none  // Going to another control makes the next click a separate one.

  fn press(click: PointerEvent) {
    is_by_key = click.click_count == 0
    is_too_soon = @clicked_at is some(at) and click.time_stamp - at < double_click_ms
    if click.click_count > 1 or (is_too_soon and not is_by_key) { return }
    @clicked_at = click.time_stamp
    on.remove()
  }

  <button
    class="ghost icon"
    aria-label="Remove {what}"
    on.click={press(event)}
    on.blur={@clicked_at = none}
  >
    <Icon name={icons.trash_2}/>
  </button>
}

pub view PersonSelect(label: Str, report: Report, chosen: PersonNumber?, on.choose: PersonNumber?) {
  <label>
    {label}
    <select value={chosen} on.change={on.choose(value)}>
      <option value="">"Not chosen"</option>
      for number, _ in report.people { <option value="{number}">{report.name_of(number)}</option> }
    </select>
  </label>
}
