fn peak(samples: [F32]) -> F64 { samples.map(sample => F64(sample).abs()).max() else 0.0 }

test "every sound can be heard, leaves room for another, and ends without a click" {
  for sound in Sound.all {
    samples = sound.samples()
    expect 0.1 < peak(samples) < 0.75
    expect peak(samples[samples.size - 10..]) < 0.005
  }
}

test "a slap or a cluck is loudest in its first five milliseconds, so it's heard on time" {
  for sound in [Sound.her_thump, Sound.her_smack, Sound.your_slap, Sound.cluck] {
    samples = sound.samples()
    expect peak(samples[..sample_rate / 200]) == peak(samples)
  }
}
