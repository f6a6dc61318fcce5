// Whether the keeper sees the ball in one frame of a film, and if not, why not.
import ./film { Frame }
import ./keeper { keeper_z }

// A ball that's already past her is out of sight too, but nobody is hiding it.
pub type Sight = seen | hidden | past

pub fn sight_of(frame: Frame) -> Sight {
  claim (result == :seen) == frame.is_seen
  claim (result == :hidden) == (not frame.is_seen and frame.ball.z > 0.25)

  if frame.is_seen { :seen } else if frame.ball.z > keeper_z { :hidden } else { :past }
}

pub fn is_hidden(frame: Frame) -> Bool { sight_of(frame) == :hidden }
