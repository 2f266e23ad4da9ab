// The clock that the clouds and the balloon run on.
import ./session
import ./timeline

// How many minutes the clouds have drifted. While the player watches, each takes one second.
pub var minutes = 0.0
pub var is_still = Window.matches_media("(prefers-reduced-motion: reduce)")

// How long the balloon has been in the air, in real seconds.
var airborne_seconds = 0.0

pub live pose = match session.flown {
  none => timeline.at_launch(session.game.launch_field())
  some(flight) if session.game.stage == :flying => timeline.pose_after(flight, @airborne_seconds)
  some(flight) => timeline.at_landing(flight)
}

pub fn toggle_still() { @is_still = not @is_still }

task drift {
  run while not @is_still and session.game.stage is :watching | :planning | :landed

  await each_frame(seconds => @minutes += seconds)
}

// The sky keeps the flight's clock, so the balloon is seen to travel with the clouds of its layer.
task fly {
  run while session.game.stage == :flying

  flight = session.flown else return
  @airborne_seconds = 0.0
  await each_frame(seconds => {
    minute_before = @pose.minute
    @airborne_seconds += seconds
    if not @is_still { @minutes += @pose.minute - minute_before }
    if @airborne_seconds >= timeline.duration(flight) { session.land() }
  })
}

// Calls `step` at every frame, with the seconds since the last one.
fn each_frame(step: fn(F64)) {
  var last_frame = await Window.next_frame()
  loop {
    now = await Window.next_frame()

    // A hidden tab gets no frames, so a long gap counts as a short one.
    step(min(now - last_frame, 250.0) / 1000.0)
    last_frame = now
  }
}
