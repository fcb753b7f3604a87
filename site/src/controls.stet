// The gun's controls.
import icons { Icon }
import ./coach { HintButton }
import ./game
import ./shot { Shot, max_offset, max_speed, strength_of }

pub view Controls() {
  aim = game.aim
  strength = strength_of(aim.speed)

  <div class="controls {strength.name}">
    <Slider
      label="Speed"
      reading="{aim.speed} · {strength.name}"
      low={1}
      high={max_speed}
      at={aim.speed}
      on.move={game.set_aim(Shot { ..game.aim, speed: value })}
    />
    <Slider
      label="Direction"
      reading="{aim.bearing}°"
      low={0}
      high={359}
      at={aim.bearing}
      on.move={game.set_aim(Shot { ..game.aim, bearing: value })}
    />
    <Slider
      label="Off center"
      reading={aim.offset_in_widths()}
      low={-max_offset}
      high={max_offset}
      at={aim.offset}
      on.move={game.set_aim(Shot { ..game.aim, offset: value })}
    />
    // A disabled button would lose the keyboard's focus at every shot.
    <button class="primary fire" aria-disabled={not game.can_fire} on.click={game.fire()}>
      "Fire"
    </button>
    <div class="buttons">
      <UndoButtons/>
      <HintButton/>
      <button disabled={not game.can_start_over} on.click={game.start_over()}>
        <Icon name={icons.rotate_ccw}/>"Start over"
      </button>
    </div>
  </div>
}

pub view UndoButtons() {
  <button disabled={not game.can_undo} on.click={game.take_back()}>
    <Icon name={icons.undo_2}/>"Undo"
  </button>
  <button disabled={not game.can_redo} on.click={game.bring_back()}>
    <Icon name={icons.redo_2}/>"Redo"
  </button>
}

view Slider(label: Str, reading: Str, low: Int, high: Int, at: Int, on.move: Int) {
  <label class="slider">
    <span>{label}</span>
    <span class="reading">{reading}</span>
    <input
      type="range"
      aria-label={label}
      aria-valuetext={reading}
      min={low}
      max={high}
      value={at}
      on.input={on.move(value.clamp(low, high))}
    />
  </label>
}
