// The fields for writing a question.
import editing { Draft }
import icons { Icon }
import locale
import time
import ../../share/details { Details, max_options, min_options }
import ./layout { Field }
import ./parts { letter }

pub view QuestionFields(edit draft: Draft<Details>) {
  <Field label="Question" value={edit @draft.title} required placeholder="What needs deciding?"/>
  <Field
    label="Where (optional)"
    value={edit @draft.place}
    placeholder="A room, a bay or a grid line"
  />
  <div>
    <label>
      "What you found (optional)" <textarea rows="3" value={edit @draft.background}></textarea>
    </label>
  </div>
  <OptionFields draft={edit @draft}/>
  <div class="pair">
    <DeadlineField deadline={edit @draft.deadline}/>
    <div class="hinted">
      <Field
        label="Hours to undo the fallback"
        inputmode="decimal"
        value={edit @draft.undo_hours}
        required
      />
      <small class="muted">"Count everyone: two people for 3 hours is 6."</small>
    </div>
  </div>
}

view OptionFields(edit draft: Draft<Details>) {
  <fieldset class="options" form-part={edit @draft.options}>
    <legend>"Options"</legend>
    for position, option in @draft.options {
      name = letter(position)
      <div class="option" class.fallback={option.id.value() == @draft.fallback.value()}>
        <span class="letter">{name}</span>
        <div class="option-text">
          <input aria-label="Option {name}" value={edit @draft.options[position].text} required/>
        </div>
        <label>
          <input
            type="radio"
            aria-label="Fallback: {name}"
            value={option.id.value() else 0}
            checked={edit @draft.fallback}
          />
          "Fallback"
        </label>
        if @draft.options.size > min_options {
          <button
            type="button"
            class="ghost icon"
            aria-label="Remove option {name}"
            on.click={_ = @draft.options.remove(position)}
          >
            <Icon name={icons.x}/>
          </button>
        }
      </div>
    }
    if @draft.options.size < max_options {
      <div>
        <button
          type="button"
          class="ghost"
          on.click={@draft.options.add().id.set(Random.below(1 << 50))}
        >
          <Icon name={icons.plus}/>"Add an option"
        </button>
      </div>
    }
  </fieldset>
}

view DeadlineField(edit deadline: Draft<Moment>) {
  var suggestions = usual_deadlines(Clock.now())

  <div class="hinted">
    <Field label="Deadline" type="datetime-local" value={edit @deadline} required/>
    <div class="row suggestions">
      for at in @suggestions key at.ms() {
        <button type="button" class="small" on.click={@deadline.set(at)}>
          "{locale.moment_date(at, :short_weekday)} {locale.moment_time(at)}"
        </button>
      }
    </div>
  </div>
}

// The end of the designer's next day, and the start of the next two night shifts. Looking half a
// day ahead gives the same answer on either side of midnight.
fn usual_deadlines(now: Moment) -> List<Moment> {
  next_day = locale.local_date(now + 12h) else return []
  [(0, 17), (0, 22), (1, 22)].filter_map(((days, hour)) => {
    locale.moment_at(try next_day.plus_days(days), try time.TimeOfDay.of(hour, 0, 0))
  })
}
