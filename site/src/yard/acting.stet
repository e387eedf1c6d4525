// What each friend's body is doing at a given moment.
import ../rules/delay { Delay }
import ../rules/game { Game }
import ../rules/time { Stamp, Time }
import ../rules/turn { Reaction }
import ../sound/score
import ./pose { Pose, Stance, slapping }

pub data Slap { time: Time, is_right: Bool }

// `reach` is 1 as the hand meets the boot, and 0 when no slap is near.
pub data Act { stance: Stance, reach: F64 = 0.0, is_right: Bool = true }

pub fn Act.pose(self) -> Pose { @stance.pose().toward(slapping(@is_right), @reach) }

// A hand swings in just before the sound, stays a moment, and comes away more slowly.
fn reach_of(slap: Slap, now: Time) -> F64 {
  age = F64(now - slap.time)
  min((age + 90.0) / 90.0, (260.0 - age) / 170.0).clamp(0.0, 1.0)
}

fn perform(stance: Stance, slaps: [Slap], now: Time) -> Act {
  nearest = slaps.min_by(slap => (now - slap.time).abs()) else return Act { stance }
  Act { stance, reach: reach_of(nearest, now), is_right: nearest.is_right }
}

// Her hands follow the score, so that what's seen can't differ from what's heard.
pub fn her_act(game: Game, now: Stamp) -> Act {
  slaps = score.cues(game)
    .filter(cue => cue.sound is :her_thump | :her_smack)
    .map(cue => Slap { time: cue.time, is_right: cue.sound == :her_thump })
  perform(her_stance(game, now), slaps, now - picture_delay(game))
}

// The hen's beak follows the score too. This is 1 as it meets the ground.
pub fn hen_reach(game: Game, now: Stamp) -> F64 {
  pecks = score.cues(game)
    .filter(cue => cue.sound is :cluck)
    .map(cue => Slap { time: cue.time, is_right: true })
  perform(:standing, pecks, now - picture_delay(game)).reach
}

fn picture_delay(game: Game) -> Delay {
  if game.phase is :playing(turn) { turn.picture_delay } else { 0 }
}

fn her_stance(game: Game, now: Stamp) -> Stance {
  match game.phase {
    :waiting | :ended => :waving
    :checking(_) => :standing
    :checked(_, outcome) => if outcome is :believed(_) { :pleased } else { :shrugging }
    :playing(turn) if turn.part(now) is :listening(_) => :standing
    :playing(turn) => :gesturing(turn.wanted)
    :judged(verdict) => stance_for(verdict.turn.reaction())
    :tried(turn) => stance_for(turn.reaction())
  }
}

table stance_for(reaction: Reaction) -> Stance {
  :welcome    => :pleased
  :surprising => :startled
  :puzzling   => :shrugging
}

pub fn your_act(game: Game, last_slap: Slap?, now: Stamp) -> Act {
  stance: Stance = if game.phase is :ended { :waving } else { :standing }
  if last_slap is some(slap) { perform(stance, [slap], now) } else { Act { stance } }
}
