import ../rules/carol { Line }

// A line of the carol, in which each syllable lights up once `beat` has reached it.
pub view Words(line: Line, beat: Int) {
  <p class="words">
    for syllable in line.syllables key syllable.start {
      <span class.sung={syllable.start <= beat}>{syllable.spelling()}</span>
    }
  </p>
}
