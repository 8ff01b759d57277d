// The player's hand. It's drawn with the tip of its tool at the origin, pointing down.
import browser
import ../hand { Hand, away }
import ../point { Point }
import ./brush { Pen, box }

const skin = "#dc9f76"
const crease = "#a96a48"

const pointing_hand: Text = "M-19 0 A19 19 0 0 0 19 0 L20 -112 Q36 -96 46 -122 Q62 -112 66 -136 "
  + "Q80 -132 79 -160 Q78 -212 56 -252 V-300 H-24 V-252 Q-52 -212 -50 -178 Q-50 -150 -40 -132 "
  + "Q-30 -120 -21 -130Z"

const knuckles: Text = "M20 -112 V-146 M46 -122 V-152 M66 -136 V-160 M-21 -130 Q-20 -160 -24 -180 "
  + "M-9 -44 q9 3 18 0 M-10 -86 q10 4 20 0 M-8 -93 q8 -2 16 0"

const spoon =
  "M-6 -394 L-5 -80 C-6 -55 -24 -48 -24 -16 C-24 32 24 32 24 -16 C24 -48 6 -55 5 -80 L6 -408Z"

const fist: Text = "M-24 -545 V-515 Q-46 -490 -42 -440 Q-38 -398 -14 -392 Q0 -392 2 -408 "
  + "Q16 -394 28 -412 Q44 -402 52 -422 Q74 -420 74 -450 Q72 -490 56 -515 V-545Z"

const gripping_fingers = "M2 -408 Q-4 -436 -12 -456 M28 -412 V-442 M52 -422 V-448"

pub fn draw(pen: Pen, hand: Hand, opacity: F64) {
  pen.save()

  // On a tall screen the hand never leaves the picture, so it fades as it goes.
  pen.global_alpha = opacity * ((hand.tip.y - away - 20.0) / 100.0).clamp(0.0, 1.0)
  pen.translate(hand.tip.x, hand.tip.y)
  pen.rotate(hand.lean())
  match hand.tool {
    :finger => draw_pointing(pen)
    :spoon => draw_spoon(pen)
  }

  pen.restore()
}

fn draw_pointing(pen: Pen) {
  draw_skin(pen, pointing_hand, knuckles)
  box(pen, "#f1c9b0", -11.0, -15.0, 22.0, 28.0, round: 10.0)
  box(pen, "#ffffff70", -7.0, -9.0, 4.0, 14.0, round: 2.0)
  draw_sleeve(pen, -276.0)
}

fn draw_spoon(pen: Pen) {
  brush.fill(pen, "#b57c42", Path2D(spoon))
  brush.stroke(pen, "#7d4f25", 2.0, Path2D(spoon))
  brush.oval(pen, "#9a6431", Point(0.0, -16.0), 15.0, 27.0)
  draw_skin(pen, fist, gripping_fingers)
  draw_sleeve(pen, -530.0)
}

fn draw_skin(pen: Pen, shape: Str, creases: Str) {
  brush.fill(pen, skin, Path2D(shape))
  brush.stroke(pen, crease, 2.0, Path2D(shape + creases))
}

fn draw_sleeve(pen: Pen, cuff: F64) {
  box(pen, "#ece6d8", -34.0, cuff - 900.0, 100.0, 890.0)
  for stripe in 1..34 {
    box(pen, "#35507c", -34.0, cuff - 20.0 - F64(stripe) * 26.0, 100.0, 10.0)
  }

  box(pen, "#f8f4ea", -39.0, cuff - 28.0, 110.0, 30.0, round: 9.0)
}
