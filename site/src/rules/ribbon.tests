// In this window a beat is 51 pixels wide, a step is 21 high, and the lowest pitch is at 586.
const laptop = Stage.fitting((1280, 800))

fn boxes(walk: Walk, voice: Voice) -> List<(Int, Int, Int)> {
  ribbons(walk, laptop, voice).map(ribbon => (ribbon.x, ribbon.y, ribbon.width))
}

test "the tune's first four notes are laid out by their pitches and lengths" {
  expect boxes(Walk(:song(:silent_night)), :soprano)[..4]
    == [(0, 271, 153), (153, 250, 51), (204, 271, 102), (306, 313, 306)]
}

test "a bent ribbon slides to its new height" {
  var walk = Walk(:song(:silent_night))
  walk.run_until(0)
  walk.make(:spring)
  expect boxes(walk, :tenor)[..2] == [(0, 418, 51), (51, 418, 102)]
  walk.run_until(150)
  expect boxes(walk, :tenor)[1].1 == 402
  walk.run_until(300)
  expect boxes(walk, :tenor)[1].1 == 397
}

test "the alto's ribbons stay under the soprano's while they slide" {
  var walk = Walk(:song(:three_kings))
  for time in [0, 350, 800, 1200, 1600, 2100, 2500, 2900, 3400, 3860] {
    walk.run_until(time)
    walk.make(if time is 350 | 1600 | 2500 { :drop } else { :spring })
  }

  walk.run_until(3860 + each(0, 20, 100))
  for (alto_x, alto_y, width) in boxes(walk, :alto) {
    for (x, y, length) in boxes(walk, :soprano) {
      if x < alto_x + width and alto_x < x + length { expect y < alto_y }
    }
  }
}

test "a ribbon melts only after its note" {
  var walk = Walk(:song(:silent_night))
  walk.run_until(1200)
  expect ribbons(walk, laptop, :soprano)[0].opacity == 100
  walk.run_until(2300)
  expect ribbons(walk, laptop, :soprano)[0].opacity == 50
}

test "every pitch is inside the window, and the ribbons reach its edge" (width: u16, height: u16) {
  stage = Stage.fitting((Int(width), Int(height)))
  expect 0 < stage.y(26) and stage.y(3) < stage.ground < stage.height

  // The wren may be at the very end of its beat.
  expect stage.wren_x + (stage.beats_ahead() - 1) * stage.beat_width >= stage.width
}

test "a bent ribbon has stopped sliding by the time that its note leaves for slow speakers" {
  var walk = Walk(:song(:silent_night), 250)
  walk.run_until(270, 250)
  walk.make(:spring)
  walk.run_until(335, 250)
  expect boxes(walk, :tenor)[1] == (51, 402, 102)
  walk.run_until(400, 250)
  expect boxes(walk, :tenor)[1] == (51, 397, 102)
}
