// Plots each tap of a sound check by how late it came.
import ../rules/delay { Delay, Lateness, check_beat, lateness, least_delay }
import ../rules/time { Time }
import ../saved/profile

pub view SoundCheck(taps: [Time], measured: Delay?) {
  // The plot is one beat wide, and which beat that is can't be told until the check is over.
  live whole_beats = measured.map(delay => delay - lateness(delay)) else 0

  <section class="check" aria-label="Sound check">
    <p>
      "Speakers and screens all run a little late. "
      if profile.current.has_sound {
        "Go by your ears, or turn the sound off to play by eye."
      } else {
        "The sound is off, so go by her hands."
      }
    </p>
    <div class="plot" role="img" aria-label={taps.size.with_noun("tap", "taps")}>
      for mark in [0, 200, 400] {
        <span class="mark" style.left="{percent_across(mark)}%">
          late = @whole_beats + mark
          if late == 0 { "on time" } else { "{late} ms late" }
        </span>
      }
      if measured is some(delay) {
        <span class="measured" style.left="{percent_across(lateness(delay))}%"></span>
      }
      for i, tap in taps key i {
        <span
          class="tap"
          style.left="{percent_across(lateness(tap))}%"
          style.bottom="{i % 12 * 7 + 2}%"
        ></span>
      }
    </div>
  </section>
}

fn percent_across(late: Lateness) -> F64 { F64(late - least_delay) / F64(check_beat) * 100.0 }
