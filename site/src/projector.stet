// Plays the film of the latest shot. Nothing here can change how that shot ended.
import ./film { Film, frames_a_second }

const replay_pace = 0.25

type Mode = stopped | premiere | replaying | paused

pub var reel: Frozen<Film>? = none
var mode = Mode.stopped
var position = 0.0

// The film, while it's being shown for the first time.
pub live premiere = if @mode == :premiere { @reel } else { none }

pub live is_replaying = @mode == :replaying

// The frame that's on the screen, or none if that shows the cooled cluster.
pub live frame: Int? = if @mode == :stopped { none } else { @position.floor().to_int() }

pub fn load(take film: Film) {
  @reel = Frozen.of(film)
  @position = 0.0
  @mode = :premiere
}

pub fn stop() { @mode = :stopped }

pub fn toggle_replay() {
  match @mode {
    :stopped if @reel is not none => {
      @position = 0.0
      @mode = :replaying
    }
    :replaying => @mode = :paused
    :paused => @mode = :replaying
    else => return
  }
}

// The last frame gives way to the cooled cluster, with its flaws in color.
pub fn pause_at(moment: Int) {
  film = @reel else return
  @position = F64(max(0, moment))
  @mode = if moment < film.last_frame() { :paused } else { :stopped }
}

pub fn eject() {
  stop()
  @reel = none
}

task roll {
  run while @mode == :premiere or @mode == :replaying

  var last_time = await Window.next_frame()
  loop {
    now = await Window.next_frame()

    // A hidden tab gets no frames, so a long gap counts as a short one.
    advance(min(now - last_time, 100.0) / 1000.0)
    last_time = now
  }
}

fn advance(seconds: F64) {
  film = @reel else return
  pace = if @mode == :replaying { replay_pace } else { 1.0 }
  next = @position + seconds * frames_a_second * pace
  if next > F64(film.last_frame()) { stop() } else { @position = next }
}
