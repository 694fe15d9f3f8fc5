// Writes a stereo WAV file with 16-bit samples.
pub fn encode(left: [F32], right: [F32], sample_rate: u32) -> List<u8> {
  require left.size == right.size

  data_size = u32(left.size * 4)
  var file = List<u8>()
  file.extend("RIFF")
  file.put_le32(36 + data_size)
  file.extend("WAVEfmt ")
  file.put_le32(16)  // The size of the format's description.
  file.put_le16(1)   // The samples aren't compressed.
  file.put_le16(2)   // Channels.
  file.put_le32(sample_rate)
  file.put_le32(sample_rate * 4)  // Bytes in a second.
  file.put_le16(4)                // Bytes in a pair of samples.
  file.put_le16(16)               // Bits in a sample.
  file.extend("data")
  file.put_le32(data_size)
  for index in 0..left.size {
    file.put_le16(quantize(left[index]))
    file.put_le16(quantize(right[index]))
  }

  file
}

fn quantize(sample: F32) -> u16 {
  u16.wrap((F64(sample) * 32767.0).to_int_clamped(-32767, 32767))
}

expect encode([1.0], [-2.0], 8000)[40..] == [4, 0, 0, 0, 0xff, 0x7f, 0x01, 0x80]
