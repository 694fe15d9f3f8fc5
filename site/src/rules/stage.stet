// Where things go in the window, in CSS pixels. Height is pitch, and distance across is time.
import ./pitch { Pitch }

pub type Extent = Int where 1 <= it <= 100_000

pub data Stage {
  width: Extent,
  height: Extent,
  // The top of the snowy lane, where the singers walk.
  ground: Int,
  // The height of the lowest pitch.
  floor: Extent,
  step_height: Extent,
  beat_width: Extent,
  // The wren stays here, at the moment that's being sung, and the carol moves past it.
  wren_x: Extent,
  // How large the wren, the singers and the scenery are drawn.
  zoom: F64,
}

pub fn Stage.fitting(window: (Int, Int)) -> Stage {
  (width, height) = (window.0.clamp(240, 20_000), window.1.clamp(240, 20_000))
  zoom = min(F64(height) / 800.0, F64(width) / 560.0).clamp(0.5, 1.8)
  (top, footer) = room_for_bars(width, height)
  ground = height - footer - (46.0 * zoom).to_int_clamped(0, 100)
  floor = ground - (76.0 * zoom).to_int_clamped(0, 200)
  Stage {
    width,
    height,
    ground,
    floor,
    step_height: ((floor - top) / (pitch.highest - pitch.lowest)).clamp(1, 60),
    beat_width: max(width / 25, 20),
    wren_x: if width < 760 { width / 3 } else { width * 27 / 100 },
    zoom,
  }
}

// The room above the sky and below the lane, for the bars whose sizes are in hud.css. style.css
// repeats the 118 and the 96, to put notices at the top of the sky.
pub fn room_for_bars(width: Int, height: Int) -> (Int, Int) {
  if height < 500 { (58, 56) } else if width < 760 { (118, 150) } else { (96, 92) }
}

pub fn Stage.y(self, note: Pitch) -> Int { @floor - (note - pitch.lowest) * @step_height }

pub proof fn higher_notes_float_higher(stage: Stage, low: Pitch, high: Pitch) {
  claim (low < high) == (stage.y(high) < stage.y(low))
  claim stage.y(low) - stage.y(high) == (high - low) * stage.step_height
}

// How many beats fit on each side of the wren, rounded up.
pub fn Stage.beats_behind(self) -> Int { @wren_x / @beat_width + 1 }

pub fn Stage.beats_ahead(self) -> Int { max(@width - @wren_x, 0) / @beat_width + 2 }

// Where the start of the carol is, once `beats` of it have been sung.
pub fn Stage.scroll(self, beats: F64) -> F64 { F64(@wren_x) - beats * F64(@beat_width) }
