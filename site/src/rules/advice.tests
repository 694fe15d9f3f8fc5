import ./players { follow_advice }
import ./songbook { Song }

test "the advice follows the first lantern from out of reach to lit" {
  var walk = Walk(:song(:silent_night))
  expect advise(walk) == "Linger to press it down. The lantern is 1 step below this ribbon."
  walk.run_until(1600)
  expect advise(walk) == "Hop to stay light. The lantern is on this ribbon's path."
  walk.make(:drop)
  expect advise(walk) == "Spring up to the tenor. The lantern is on that ribbon's path."
}

test "doing as the advice says lights every lantern, even for a slow player" {
  song = each(Song.silent_night, Song.midwinter, Song.three_kings)
  walk = follow_advice(:song(song), each(350, 500, 650))
  expect song.carol().lanterns.filter(lantern => not walk.is_lit(lantern)) == []
}

test "doing as the advice says lights every lantern with slow speakers, whenever the player starts" {
  set_time_limit(120s)
  song = each(Song.silent_night, Song.midwinter, Song.three_kings)
  for late_ms in -350..400 by 10 {
    walk = follow_advice(:song(song), 350, delay_ms: 250, late_ms: late_ms)
    expect (late_ms, song.carol().lanterns.filter(lantern => not walk.is_lit(lantern)))
      == (late_ms, [])
  }
}

test "a walk that lights every lantern ends on the written chord, with nothing more to advise" {
  (song, lanterns, ending) =
    each((Song.silent_night, 9, 132), (Song.midwinter, 10, 120), (Song.three_kings, 10, 93))
  walk = follow_advice(:song(song), 350, delay_ms: each(0, 250))
  expect walk.lightings.size == lanterns
  expect walk.score.beats[ending..] == song.carol().beats[ending..]
  expect advise(walk) == "No lanterns are left ahead."
}

test "a wren that's left alone lights two lanterns at most" {
  var walk = Walk(:song(each(Song.silent_night, Song.midwinter, Song.three_kings)))
  walk.run_until(100_000)
  expect walk.lightings.size <= 2
}

test "the advice moves on once it's too late to bend a ribbon to a lantern" {
  var walk = Walk(:song(:silent_night))
  for _ in 0..30 {
    walk.run_until(walk.now_ms + 100)
    walk.make(:hop)
  }

  expect next_approach(walk)?.lantern.beat == 8
  walk.run_until(3100)
  expect next_approach(walk)?.lantern.beat == 21
}
