// The day whose prices are shown, and the slider and the date field that choose it.
import time { Date }
import ../sample/tariffs { days, year }
import ../words

var day_index = days.size - 1

pub live day = days[@day_index]

// A date is typed a part at a time, so on the way to Mar 1, 2025 the field holds Mar 1, 2026. That
// day takes effect at once, but until it's final, a date outside the year brings back `before`.
data Typing { before: Int, digits: Text = "" }

// All that can happen to the date field or the slider.
type Step = key(Text) | new_date | click | blur | slide

fn Typing.is_final_after(self, step: Step) -> Bool {
  match step {
    :key(key) => key == "Enter"

    // The field holds a year all along, and doesn't say which of its parts is being typed. So only
    // the keys can show that the right year has been typed in full, which completes the date.
    :new_date => @digits.ends_with("{year}")

    // The person has stopped typing, and turned to something else.
    :click | :blur | :slide => true
  }
}

pub view DayPicker() {
  var entered: Date? = @day

  // This is none while the day is final. The next digit starts it again.
  var typing: Typing? = none

  live is_outside = @entered is some(date) and not days.has(date)

  fn follow(step: Step) {
    match step {
      :key(key) if key.parse_digits(10) is not none => {
        so_far = @typing else Typing { before: @day_index }
        @typing = Typing { ..so_far, digits: so_far.digits + key }
      }
      :new_date => {
        fallback = @typing?.before else @day_index
        @day_index = days.find_where(date => date == @entered) else fallback
      }
      :slide => @entered = @day
      else => {}
    }

    if @typing is some(typed) and typed.is_final_after(step) { @typing = none }
  }

  <div class="day end">
    <b>"Prices on {words.date(@day)}"</b>
    <input
      type="range"
      aria-label="Day"
      aria-valuetext={words.date(@day)}
      min="0"
      max={days.size - 1}
      value={edit @day_index}
      on.input={follow(:slide)}
    />
    <input
      type="date"
      aria-label="Date"
      aria-invalid={@is_outside}
      min="{days[0]}"
      max="{days[days.size - 1]}"
      value={edit @entered}
      on.input={follow(:new_date)}
      on.keydown={follow(:key(event.key))}
      on.click={follow(:click)}
      on.blur={follow(:blur)}
    />
    if @is_outside {
      <small class="danger" role="alert">"Enter a date in {year}."</small>
    }
  </div>
}
