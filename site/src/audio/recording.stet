// Has a second choir sing a finished carol into a file, faster than real time.
import browser
import widgets/toasts
import ../rules/carol { Line }
import ../rules/cue
import ../rules/keepsake { Keepsake }
import ./choir { Choir, echo_seconds }
import ./speakers { Speakers }
import ./wav

const sample_rate = 24_000

pub action save(keepsake: Keepsake) {
  skip if running

  (left, right) = await render(keepsake) catch _ {
    toasts.show("This browser couldn't record the carol.", kind: :error)
    return
  }

  bytes = wav.encode(left, right, sample_rate)
  Files.download(Files.from_bytes("{keepsake.piece.title()}.wav", "audio/wav", bytes))
}

// A browser spends time on every note that's still to come, so a long carol is far quicker to
// record a line at a time. Each line's echo is added to the start of the next.
fn render(keepsake: Keepsake) -> (List<F32>, List<F32>) {
  // The saved sound is the same whatever the speakers do, and however slow they are.
  claim never uses Speakers

  var left = List<F32>(), right = List<F32>()
  for line in keepsake.piece.carol().lines {
    sound = await render_line(keepsake, line)
    start = line.start * keepsake.piece.carol().beat_ms * sample_rate / 1000
    mix_in(edit left, sound.get_channel_data(0).list(), start)
    mix_in(edit right, sound.get_channel_data(1).list(), start)
  }

  (left, right)
}

// Every singer begins a new note with each line, so none is cut in two.
fn render_line(keepsake: Keepsake, line: Line) -> AudioBuffer {
  beat_seconds = F64(keepsake.piece.carol().beat_ms) / 1000.0
  seconds = F64(line.end - line.start) * beat_seconds
  context =
    OfflineAudioContext(2, ((seconds + echo_seconds) * F64(sample_rate)).round(), sample_rate)

  var singers = Choir(context)
  for beat in line.start..line.end {
    for note in cue.cues(keepsake.score, beat, false) {
      singers.sing(note, F64(beat - line.start) * beat_seconds)
    }
  }

  singers.hush(seconds)
  await context.start_rendering()
}

fn mix_in(edit track: List<F32>, samples: [F32], start: Int) {
  track.grow_by(start + samples.size - track.size, 0.0)
  for index, sample in samples { track[start + index] += sample }
}
