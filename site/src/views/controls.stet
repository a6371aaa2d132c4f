// The host's choices about the evening and its format.
import widgets/toasts
import ../rules/evening { length_step, max_changeover, max_game_minutes, max_length, max_screens }
import ../rules/format { Format, SecondChance, max_players, most_groups }
import ../rules/typing
import ../state/choices { ask_to_change_evening, ask_to_change_format }
import ../wording/format_names
import ../wording/words
import ./fields { SeriesPicker, Stepper }

fn enter_start(typed: Str) {
  starts_at = typing.time_of_day(typed)
    else return toasts.show("Enter a time from 00:00 to 23:59, as in 19:30 or 1930.", kind: :error)

  await ask_to_change_evening(it => it.starts_at = starts_at)
}

pub view EveningControls() {
  evening = choices.evening

  <section class="panel">
    <h2>"The evening"</h2>
    <Stepper
      label="Players"
      number={choices.players}
      least={2}
      most={max_players}
      on.change={await choices.ask_to_change_players(value)}
    />
    <Stepper
      label="Screens"
      number={evening.screens}
      least={1}
      most={max_screens}
      on.change={await ask_to_change_evening(it => it.screens = value)}
    />
    <label class="setting">
      <span>"Starts at"</span>
      // A browser's own time field would follow the device's language, and might say 07:00 PM.
      <input
        inputmode="numeric"
        value={words.clock(evening, 0)}
        on.change={await enter_start(value)}
      />
    </label>
    <label class="setting">
      <span>"Time available"</span>
      <select
        value={evening.length}
        on.change={await ask_to_change_evening(it => it.length = value)}
      >
        for length in length_step..=max_length by length_step {
          <option value="{length}">{words.duration(length)}</option>
        }
      </select>
    </label>
    <Stepper
      label="Minutes per game"
      number={evening.game_minutes}
      least={1}
      most={max_game_minutes}
      on.change={await ask_to_change_evening(it => it.game_minutes = value)}
    />
    <Stepper
      label="Minutes to swap seats"
      number={evening.changeover}
      least={0}
      most={max_changeover}
      on.change={await ask_to_change_evening(it => it.changeover = value)}
    />
  </section>
}

pub view FormatControls() {
  format = choices.playable_format

  <section class="panel">
    <h2>"The format"</h2>
    <Stepper
      label="Groups"
      number={format.groups}
      least={0}
      most={most_groups(choices.players)}
      on.change={await ask_to_change_format(it => it.groups = value)}
    />
    if format.groups > 0 {
      <SeriesPicker
        label="Groups"
        chosen={format.group_series}
        on.change={await ask_to_change_format(it => it.group_series = value)}
      />
      <QualifierPicker format={format}/>
    } else {
      <p class="hint">"With no groups, everyone starts in the knockout."</p>
    }
    if format.knockout_size(choices.players) > 0 { <KnockoutControls format={format}/> }
  </section>
}

view QualifierPicker(format: Format) {
  <label>
    "Knockout rounds"
    <select
      value={format.qualifiers}
      on.change={await ask_to_change_format(it => it.qualifiers = value)}
    >
      for qualifiers in format.qualifier_choices(choices.players) {
        <option value="{qualifiers}">
          {format_names.knockout_choice(Format { ..format, qualifiers }, choices.players)}
        </option>
      }
    </select>
  </label>
}

view KnockoutControls(format: Format) {
  allows_third_place = format.allows_third_place(choices.players)
  allows_losers_bracket = format.allows_losers_bracket(choices.players)

  <label>
    "Second chances"
    <select
      value={format.second_chance}
      on.change={await ask_to_change_format(it => it.second_chance = value)}
    >
      for choice in SecondChance.all {
        if choice == :losers_bracket and not allows_losers_bracket { continue }
        <option value={choice.name}>{format_names.second_chance_name(choice)}</option>
      }
    </select>
  </label>
  <p class="hint">{second_chance_hint(format.second_chance, allows_losers_bracket)}</p>
  if format.has_rounds_before_final(choices.players) {
    <SeriesPicker
      label="Knockout"
      chosen={format.knockout_series}
      on.change={await ask_to_change_format(it => it.knockout_series = value)}
    />
  }
  <SeriesPicker
    label="Final"
    chosen={format.final_series}
    on.change={await ask_to_change_format(it => it.final_series = value)}
  />
  <label class="setting switch">
    <span>"Playoff for third place"</span>
    <input
      type="checkbox"
      role="switch"
      checked={format.has_third_place}
      disabled={not allows_third_place}
      on.change={await ask_to_change_format(it => it.has_third_place = checked)}
    />
  </label>
  if format.second_chance != :sudden_death and allows_losers_bracket {
    <p class="hint">"The losers' bracket settles third place."</p>
  } else if not allows_third_place {
    <p class="hint">"That takes four players in the knockout."</p>
  }
}

table second_chance_hint(choice: SecondChance, allows_losers_bracket: Bool) -> Str {
  :sudden_death   | _     => "Lose a knockout match, and the title is gone."
  :losers_bracket | _     => "Lose once, and you can still reach the final."
  :two_lives      | true  => "A losers' bracket, and the final is played again if the unbeaten finalist loses it."
  :two_lives      | false => "Whoever loses the first match gets another go in the final, which is played again if they win it."
}
