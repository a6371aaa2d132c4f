// The kinds of field that the controls are made of.
import icons { Icon }
import widgets/toasts
import ../rules/format { Series }
import ../rules/typing

// A whole number to type or step through. One that's out of range becomes the nearest that isn't.
pub view Stepper(label: Str, number: Int, least: Int, most: Int, on.change: Int) {
  fn enter(typed: Str) {
    entered = typing.whole_number(typed)
      else return toasts.show("Enter a whole number from {least} to {most}.", kind: :error)

    on.change(entered.clamp(least, most))
  }

  <div class="setting">
    <span>{label}</span>
    <div class="stepper">
      <button
        class="ghost icon"
        aria-label="{label}: one fewer"
        disabled={number <= least}
        on.click={on.change(number - 1)}
      >
        <Icon name={icons.minus}/>
      </button>
      <input inputmode="numeric" aria-label={label} value="{number}" on.change={enter(value)}/>
      <button
        class="ghost icon"
        aria-label="{label}: one more"
        disabled={number >= most}
        on.click={on.change(number + 1)}
      >
        <Icon name={icons.plus}/>
      </button>
    </div>
  </div>
}

pub view SeriesPicker(label: Str, chosen: Series, longest: Series = :best_of_7, on.change: Series) {
  <div class="setting">
    <span>"{label}, best of"</span>
    <div class="series">
      for series in Series.all.filter(it => it.most_games <= longest.most_games) {
        <button
          class="plain"
          aria-label="{label}, best of {series.most_games}"
          aria-pressed={series == chosen}
          on.click={on.change(series)}
        >
          "{series.most_games}"
        </button>
      }
    </div>
  </div>
}
