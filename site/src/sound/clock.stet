// Works out the audio clock's lead, which is how far it's ahead of the page's, in milliseconds.
//
// The audio clock stands still and then jumps a whole buffer. So its lead is at a peak just after
// each jump, and sinks until the next, and any one sighting of it may be a whole buffer too low.

// Two clocks drift apart, so a sighting is of use only for this long.
const memory = 10_000.0

// Each jump takes the lead back to its peak. If none has come this near it for this long, the
// device has lost time.
const most_jitter = 25.0
const longest_wait = 400.0

// Half of the largest buffer that's ordinary.
const most_below_peak = 10.0

// What the two clocks said at one moment.
data Sighting { audio_time: F64, page_time: F64 }

fn Sighting.lead(self) -> F64 { @audio_time - @page_time }

pub type AudioClock { latest: Sighting, sightings: List<Sighting> = [], peaked_at: F64 = 0.0 }

pub fn AudioClock.new() -> AudioClock {
  AudioClock { latest: Sighting { audio_time: 0.0, page_time: 0.0 } }
}

pub fn AudioClock.observe(edit self, audio_time: F64, page_time: F64) {
  @sightings.retain(sighting => page_time - sighting.page_time <= memory)

  // Once the device has lost time, the earlier sightings all have too great a lead.
  if @may_have_peaked(audio_time) { @peaked_at = page_time }
  if page_time - @peaked_at > longest_wait { @forget() }

  // A clock that hasn't been seen to jump may not be running, so sightings count from its first
  // jump.
  is_running = audio_time > @latest.audio_time or not @sightings.is_empty()
  @latest = Sighting { audio_time, page_time }
  if is_running { @sightings.push(@latest) }
}

// Whether the lead could have been back at its peak since the latest sighting. It was greatest if
// the clock jumped to `audio_time` straight after that.
fn AudioClock.may_have_peaked(self, audio_time: F64) -> Bool {
  most_lead = audio_time - @latest.page_time
  @sightings.all(sighting => sighting.lead() <= most_lead + most_jitter)
}

pub fn AudioClock.forget(edit self) { @sightings.clear() }

// With an ordinary buffer this is the average lead, which saved delays were measured with. With a
// large one the average depends on how the sightings fall, so it goes by the peak, which doesn't.
pub fn AudioClock.lead(self) -> F64 {
  leads = @sightings.map(sighting => sighting.lead())
  peak = leads.max() else return @latest.lead()
  max(leads.sum() / F64(leads.size), peak - most_below_peak)
}
