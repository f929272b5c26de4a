// The replay's controls.
import icons { Icon }
import ../rules/commands { CommandNumber }
import ../state/player { Speed }

pub view Transport() {
  <div class="transport" role="group" aria-label="Replay controls">
    <button class="primary small play" on.click={player.toggle()}>
      if player.is_playing {
        <Icon name={icons.pause}/> "Pause"
      } else {
        <Icon name={icons.play}/> "Replay"
      }
    </button>
    <button class="ghost small icon" aria-label="Previous command" on.click={player.go_back()}>
      <Icon name={icons.chevron_left}/>
    </button>
    <button class="ghost small icon" aria-label="Next command" on.click={player.go_forward()}>
      <Icon name={icons.chevron_right}/>
    </button>
    <input
      type="range"
      aria-label="Command number"
      min="1"
      max={player.last.shown()}
      value={(player.cursor else player.last).shown()}
      on.input={player.select(CommandNumber(value - 1))}
    />
    <select aria-label="Speed" value={player.speed} on.change={player.set_speed(value)}>
      for speed in Speed.all { <option value={speed.name}>{speed.label}</option> }
    </select>
  </div>
}
