// The vote as it's seen from the street: a paddle held up by each member, and the head's plea.
import ../rules/dragon { Member }
import ../rules/questions { Side }
import ../rules/voting { Tally }
import ./brush { Brush, gold, ink, paper, wood }
import ./camera { Camera }
import ./costume
import ./stage { Stage }

// Draws a paddle's face around the origin.
pub fn draw_letter(brush: Brush, side: Side) {
  brush.disc(0, 0, 18, paper)
  brush.disc(0, 0, 15.5, if side == :left { gold } else { ink })
  brush.write(side.letter(), 0, 1, 19, if side == :left { ink } else { paper })
}

// The paddles go up one after another, from the head to the tail.
pub fn draw_count(brush: Brush, tally: Tally, stage: Stage) {
  // Nobody is shown holding up a paddle that they didn't vote with.
  claim before draw_paddle(_, member, side, _, _) {
    tally.ballots.any(ballot => ballot.voter == member and ballot.side == side)
  }

  for position, ballot in tally.ballots {
    height = (stage.seconds_since_vote * 7.0 - F64(position) + 1.0).clamp(0.0, 1.0)
    if height > 0.0 { draw_paddle(brush, ballot.voter, ballot.side, height, stage) }
  }
}

pub fn draw_paddle(brush: Brush, member: Member, side: Side, height: F64, stage: Stage) {
  x = stage.seat(member) + if member == :head { 42.0 } else { -24.0 }
  brush.at(x, costume.spine(x, stage) - 10.0, scale: height, () => {
    brush.line(wood, 4, [(0, 0), (0, -90)])
    brush.at(0, -98, () => draw_letter(brush, side))
  })
}

// The origin is at the head's feet. A long speech is shrunk and shifted to stay in view.
pub fn draw_speech(brush: Brush, speech: Str, camera: Camera, stage: Stage) {
  fitting = 16.0 * (camera.width() - 70.0) / brush.width_of(speech, 16)
  size = min(22.0, fitting)
  half = brush.width_of(speech, size) / 2.0 + size
  x = max(min(40.0, camera.right - stage.head_x - half), camera.left - stage.head_x + half)
  brush.shape("white", [(62, -236), (88, -236), (76, -150)])
  brush.sign(speech, x, -246, size, board: "white", color: ink)
}
