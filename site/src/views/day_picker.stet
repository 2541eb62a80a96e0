// The day whose prices are shown, and the slider and the date field that choose it.
import time { Date }
import ../sample/tariffs { days, year }
import ../words

var day_index = days.size - 1

pub live day = days[@day_index]

// A date is typed a part at a time, so on the way to Mar 1, 2025 the field holds Mar 1, 2026.
// `before` is the day to put back if it doesn't end up as a date of the year.
data Typing { before: Int, digits: Text = "" }

pub view DayPicker() {
  var entered: Date? = @day
  var typing: Typing? = none
  live is_outside = @entered is some(date) and not days.has(date)

  fn note_key(key: Str) {
    if key == "Enter" { @typing = none }
    if key.parse_digits(10) is none { return }
    so_far = @typing else Typing { before: @day_index }
    @typing = Typing { ..so_far, digits: so_far.digits + key }
  }

  fn follow_date() {
    @day_index = days.find_where(date => date == @entered) else (@typing?.before else @day_index)
    if @typing is some(typed) and typed.digits.ends_with("{year}") { @typing = none }
  }

  <div class="day end">
    <b>"Prices on {words.date(@day)}"</b>
    <input
      type="range"
      aria-label="Day"
      aria-valuetext={words.date(@day)}
      min="0"
      max={days.size - 1}
      value={edit @day_index}
      on.input={
        @entered = @day
        @typing = none
      }
    />
    <input
      type="date"
      aria-label="Date"
      aria-invalid={@is_outside}
      min="{days[0]}"
      max="{days[days.size - 1]}"
      value={edit @entered}
      on.input={follow_date()}
      on.keydown={note_key(event.key)}
      on.click={@typing = none}
      on.blur={@typing = none}
    />
    if @is_outside {
      <small class="danger" role="alert">"Enter a date in {year}."</small>
    }
  </div>
}
