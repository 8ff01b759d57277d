// A puff of escaping gas, which is a few soft clouds that spread as they rise.
import browser
import ../point { Point }
import ../puffs { Puff }
import ./brush { Pen }

// Only the largest puff gets a word, or a collapse would be a pile of them.
pub fn draw(pen: Pen, all: [Puff]) {
  largest = all.max_by(puff => puff.units)
  for puff in all { draw_puff(pen, puff, puff == largest) }
}

fn draw_puff(pen: Pen, puff: Puff, has_word: Bool) {
  size = min(F64(puff.units).sqrt(), 42.0)
  spread = puff.age.sqrt()
  pen.save()
  pen.global_alpha = min(puff.age * 12.0, 1.0) * (1.0 - puff.age * puff.age)
  for i in 0..6 {
    sway = (F64(i) * 2.4 + puff.age * 3.0).sin() * size
    center = puff.at + Point(sway, -20.0 - size * F64(i + 1) * 0.6) * spread
    draw_cloud(pen, center, 3.0 + size * (0.4 + spread * 0.7))
  }

  if has_word and puff.word() is some(word) {
    pen.shadow_color = "#1a1208"
    pen.shadow_blur = 5
    height = max(puff.at.y - 40.0 - size * 3.0 * spread, -575.0)
    brush.write(
      pen,
      "#fffaf0",
      (14.0 + size / 2.0).to_int_clamped(),
      word,
      Point(puff.at.x, height),
    )
  }

  pen.restore()
}

fn draw_cloud(pen: Pen, center: Point, radius: F64) {
  mist = pen.create_radial_gradient(center.x, center.y, 0, center.x, center.y, radius)
  mist.add_color_stop(0, "#ffffff50")
  mist.add_color_stop(1, "#ffffff00")
  pen.fill_style = mist
  pen.fill_rect(center.x - radius, center.y - radius, 2.0 * radius, 2.0 * radius)
}
