// How the motion is tuned for an aircraft.
import ./axes { Axes }

pub type Gains = Axes where it.array().all(gain => 0.0 <= gain <= 2.0)
pub type FadeTimes = Axes where it.array().all(seconds => 0.05 <= seconds <= 5.0)
pub type Degrees = F64 where 0.0 <= it <= 15.0
pub type Lean = off | within(Degrees)
pub type Switch = on | off

// The defaults are the values that the server starts with.
pub data Settings {
  // The multiple of each axis's cue to aim for.
  gain: Gains = Axes { surge: 1.0, sway: 1.0, heave: 1.0, roll: 1.0, pitch: 1.0, yaw: 1.0 },
  // The seconds over which each axis's jolt fades, and its tilt is called for.
  fade: FadeTimes = Axes { surge: 0.25, sway: 0.25, heave: 0.25, roll: 1.0, pitch: 1.0, yaw: 1.0 },
  // The steepest tilt for a sustained push, in any direction.
  tilt: Degrees = 15.0,
  // How far a turn may carry the deck's roll or pitch from the tilt that's wanted.
  lean: Lean = :off,
  // Whether cues are played at all.
  motion: Switch = :on,
}

pub fn Settings.with_gain(self, cue: Axes) -> Axes {
  Axes.from(axis => cue.along(axis) * @gain.along(axis))
}

// A change to some of the settings. Each value is in its range, so it can always be taken whole.
pub data Tuning {
  gain: Gains? = none,
  fade: FadeTimes? = none,
  tilt: Degrees? = none,
  lean: Lean? = none,
  motion: Switch? = none,
}

pub fn Settings.tuned(self, tuning: Tuning) -> Settings {
  // Every setting that's named is taken, and the rest are left.
  claim identical(result.gain, tuning.gain else @gain)
  claim identical(result.fade, tuning.fade else @fade)
  claim identical(result.tilt, tuning.tilt else @tilt)
  claim identical(result.lean, tuning.lean else @lean)
  claim identical(result.motion, tuning.motion else @motion)

  Settings {
    gain: tuning.gain else @gain,
    fade: tuning.fade else @fade,
    tilt: tuning.tilt else @tilt,
    lean: tuning.lean else @lean,
    motion: tuning.motion else @motion,
  }
}
