// Gives a sustained push by tilting the deck, so that gravity stands in for it.
import vectors { vec2 }
import ./axes { Axes }
import ./sensation { gravity }
import ./settings { Degrees }

// Returns the pose at which gravity feels like the push's surge and sway, or like as much of them
// as the steepest tilt can give in the same direction.
pub fn pose_for(push: Axes, steepest: Degrees) -> Axes {
  wanted = vec2(push.surge, push.sway) / gravity
  most = steepest.to_radians().sin()
  slope = if wanted.length() > most { wanted * (most / wanted.length()) } else { wanted }
  pitch = slope.x.asin()
  Axes { pitch, roll: (-slope.y / pitch.cos()).asin() }
}
