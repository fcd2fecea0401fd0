// The draft's name, rival, weather and fog.
import ./dashboard { Vane }
import ./drawing
import ./rules/race { winds_in_view }
import ./rules/search { Skill }
import ./rules/weather

pub view Particulars() {
  <div class="particulars">
    <label class="name">
      <span>"Name"</span>
      <input
        autocomplete="off"
        placeholder="Up to 24 characters"
        aria-invalid={if drawing.draft.trimmed_name() is none { "true" } else { "false" }}
        value={drawing.draft.name}
        on.input={drawing.set_name(value)}
      />
    </label>
    <label class="rival">
      <span>"Rival"</span>
      <select value={drawing.draft.rival} on.change={drawing.set_rival(value)}>
        for skill in Skill.all {
          <option value={skill.name}>"{skill.snail} ({skill.name})"</option>
        }
      </select>
    </label>
    <label class="weather">
      <span>"Weather"</span>
      <input
        autocomplete="off"
        inputmode="numeric"
        placeholder="0 to 999999999"
        aria-invalid={if drawing.draft.weather_number() is none { "true" } else { "false" }}
        value={drawing.draft.weather}
        on.input={drawing.set_weather(value)}
      />
    </label>
    <label class="fog">
      <input type="checkbox" checked={drawing.draft.is_foggy} on.change={drawing.set_fog(checked)}/>
      <span>"Fog"</span>
    </label>
    <ol class="winds" aria-label="First winds">
      if drawing.draft.weather_number() is some(number) {
        for i, wind in weather.winds(number, winds_in_view(drawing.draft.is_foggy)) key i {
          <li>
            <Vane wind={wind}/>
            <strong>{wind.force.label}</strong>
            <small aria-hidden="true">"to the {wind.heading.label}"</small>
          </li>
        }
      }
    </ol>
  </div>
}
