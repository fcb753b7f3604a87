// The card for the latest shot: how hot it made the cluster, and a way to watch it again.
import icons { Icon }
import ./film { Film }
import ./projector

const chart_width = 240.0
const chart_height = 56.0

// Most shots share this scale, so that a gentle one looks as small as it is.
const usual_top = 0.8

pub view Replay() {
  <div class="replay">
    <h3 class="eyebrow">"Heat of the last shot"</h3>
    if projector.reel is some(film) {
      is_premiere = projector.premiere is not none
      frame = projector.frame else film.last_frame()

      <svg
        viewBox="0 0 {chart_width} {chart_height}"
        role="img"
        aria-label="The cluster's heat through the shot"
      >
        if not is_premiere {
          <polygon class="to-come" points={heat_curve(film, film.last_frame())}/>
        }
        <polygon class="so-far" points={heat_curve(film, frame)}/>
      </svg>
      <input
        type="range"
        aria-label="Moment"
        min="0"
        max={film.last_frame()}
        value={frame}
        disabled={is_premiere}
        on.input={projector.pause_at(value)}
      />
      <button disabled={is_premiere} on.click={projector.toggle_replay()}>
        if projector.is_replaying {
          <Icon name={icons.pause}/>"Pause"
        } else {
          <Icon name={icons.play}/>"Replay slowly"
        }
      </button>
    } else {
      <p class="working">"Fire an atom, and you can watch it again here in slow motion."</p>
    }
    <p role="status" class="summary">{@summary}</p>
  </div>
}

live summary = if projector.premiere is none { projector.reel?.summary() else "" } else { "" }

// The outline of the area under the curve, from the first frame up to `last`.
fn heat_curve(film: Film, last: Int) -> Text {
  frames = film.outcome.frames
  top = max(usual_top, frames.map(frame => frame.temperature).max() else 0.0)
  step = chart_width / F64(max(1, film.last_frame()))

  var points = "0,{chart_height}"
  for index, frame in frames[..=last] {
    y = chart_height * (1.0 - frame.temperature / top)
    points.add(" {(F64(index) * step).to_fixed(1)},{y.to_fixed(1)}")
  }

  "{points} {(F64(last) * step).to_fixed(1)},{chart_height}"
}
