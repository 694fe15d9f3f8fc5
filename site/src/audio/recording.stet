// Has a second choir sing a finished carol into a file, faster than real time.
import browser
import widgets/toasts
import ../rules/cue
import ../rules/keepsake { Keepsake }
import ./choir { Choir, echo_seconds }
import ./speakers { Speakers }
import ./wav

const sample_rate = 24_000

pub action save(keepsake: Keepsake) {
  skip if running

  sound = await render(keepsake) catch _ {
    toasts.show("This browser couldn't record the carol.", kind: :error)
    return
  }

  bytes =
    wav.encode(sound.get_channel_data(0).list(), sound.get_channel_data(1).list(), sample_rate)
  Files.download(Files.from_bytes("{keepsake.piece.title()}.wav", "audio/wav", bytes))
}

fn render(keepsake: Keepsake) -> AudioBuffer {
  // The saved sound is the same whatever the speakers do, and however slow they are.
  claim never uses Speakers

  beat_seconds = F64(keepsake.piece.carol().beat_ms) / 1000.0
  seconds = F64(keepsake.score.beats.size) * beat_seconds
  context =
    OfflineAudioContext(2, ((seconds + echo_seconds) * F64(sample_rate)).ceil(), sample_rate)

  var singers = Choir(context)
  for beat in 0..keepsake.score.beats.size {
    for note in cue.cues(keepsake.score, beat, false) {
      singers.sing(note, F64(beat) * beat_seconds)
    }
  }

  singers.hush(seconds)
  await context.start_rendering()
}
