// The strip above the lagoon: how each snail stands, and the forecast that both go by.
import icons { Icon }
import ./game
import ./rules/raft { Raft }
import ./rules/sea { Side }
import ./rules/wind { Sail, Wind }
import ./words

const times: List<Text> = ["Now", "Next", "Then"]

pub view Dashboard() {
  <div class="dashboard">
    <Standing side={:player} name="You"/>
    <ol aria-label="Forecast">
      if game.outlook is some(outlook) {
        for i, wind in game.race.forecast() key i {
          <Forecast
            time={times[i]}
            wind={wind}
            raft={if i == 0 { outlook.start.player } else { outlook.end.player }}
          />
        }
        for time in times[game.race.forecast().size..][..game.race.winds_in_fog()] {
          <Fog time={time}/>
        }
      }
    </ol>
    <Standing side={:rival} name={game.rival.snail}/>
  </div>
}

view Standing(side: Side, name: Str) {
  <p class="standing {side.name}">
    <strong>{name}</strong>
    <span>
      "{game.race.sea.distance_to_food(side)} to go · {words.bubbles(game.race.sea.raft(side).size())}"
    </span>
  </p>
}

// A wind, and how far it would push this raft.
view Forecast(time: Str, wind: Wind, raft: Raft) {
  sail = Sail.of(raft, wind.heading)

  <li>
    <Vane wind={wind}/>
    <div>
      <div><small>"{time} "</small><strong>{wind.force.label}</strong></div>
      <div class="push">"{sail.width()} wide → {words.cells(sail.push(wind.force))}"</div>
    </div>
  </li>
}

view Fog(time: Str) {
  <li>
    <span class="mist"><Icon name={icons.cloud_fog}/></span>
    <div>
      <div><small>"{time} "</small><strong>"Fog"</strong></div>
    </div>
  </li>
}

pub view Vane(wind: Wind) {
  <span
    class="vane force-{wind.force.name}"
    role="img"
    aria-label="To the {wind.heading.label}"
    style.rotate="{Int(wind.heading) * 60}deg"
  >
    <Icon name={icons.arrow_right}/>
  </span>
}
