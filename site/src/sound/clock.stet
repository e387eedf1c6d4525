// Works out how far the audio clock is ahead of the page's, in milliseconds. The audio clock stands
// still and then jumps a whole buffer, so any one reading of it may be that much behind.

// Two clocks drift apart, so a reading is of use only for this long.
const memory = 10_000.0

// Each jump takes the lead back to its peak. If none has come this near it for this long, the
// device has lost time.
const most_jitter = 25.0
const longest_wait = 400.0

// Half of the largest buffer that's ordinary.
const most_below_peak = 10.0

data Reading { audio_time: F64, page_time: F64 }

fn Reading.lead(self) -> F64 { @audio_time - @page_time }

pub type AudioClock { latest: Reading, readings: List<Reading> = [], peaked_at: F64 = 0.0 }

pub fn AudioClock.new() -> AudioClock {
  AudioClock { latest: Reading { audio_time: 0.0, page_time: 0.0 } }
}

pub fn AudioClock.read(edit self, audio_time: F64, page_time: F64) {
  @readings.retain(reading => page_time - reading.page_time <= memory)

  // It may have jumped just after the latest reading.
  most_lead = audio_time - @latest.page_time
  if @readings.all(reading => reading.lead() <= most_lead + most_jitter) { @peaked_at = page_time }
  if page_time - @peaked_at > longest_wait { @forget() }

  // Until it jumps, it may not be running at all.
  has_jumped = audio_time > @latest.audio_time
  @latest = Reading { audio_time, page_time }
  if has_jumped or not @readings.is_empty() { @readings.push(@latest) }
}

pub fn AudioClock.forget(edit self) { @readings.clear() }

// With an ordinary buffer this is the average lead, which saved delays were measured with. With a
// large one the average depends on how the readings fall, so it goes by the peak, which doesn't.
pub fn AudioClock.lead(self) -> F64 {
  leads = @readings.map(reading => reading.lead())
  peak = leads.max() else return @latest.lead()
  max(leads.sum() / F64(leads.size), peak - most_below_peak)
}
