// The kinds of field that the controls are made of.
import icons { Icon }
import ../rules/format { Series }

// A whole number to type or step through. One that's out of range becomes the nearest that isn't.
pub view Stepper(label: Str, number: Int, least: Int, most: Int, on.change: Int) {
  <div class="setting">
    <span>{label}</span>
    <div class="stepper">
      <button
        class="ghost icon"
        aria-label="{label}: one fewer"
        disabled={number <= least}
        on.click={on.change(number - 1)}
      >
        <Icon name={icons.minus}/>
      </button>
      <input
        inputmode="numeric"
        aria-label={label}
        value={number}
        on.change={on.change(value.clamp(least, most))}
      />
      <button
        class="ghost icon"
        aria-label="{label}: one more"
        disabled={number >= most}
        on.click={on.change(number + 1)}
      >
        <Icon name={icons.plus}/>
      </button>
    </div>
  </div>
}

pub view SeriesPicker(label: Str, chosen: Series, on.change: Series) {
  <div class="setting">
    <span>"{label}, best of"</span>
    <div class="series">
      for series in Series.all {
        <button
          class="plain"
          aria-label="{label}, best of {series.most_games}"
          aria-pressed={series == chosen}
          on.click={on.change(series)}
        >
          "{series.most_games}"
        </button>
      }
    </div>
  </div>
}
