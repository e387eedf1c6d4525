// What couldn't be saved, and which of it is tried again.
import ./kept_story
import ./prizes
import ./profile

// The story waits for its next save, since another tab may have kept a newer one.
pub table Failure | is_tried_again: Bool {
  ending          | true
  rosette         | true
  setting         | true
  story           | false
}

pub live current = Failure.all.filter(failure => match failure {
  :ending => prizes.has_unsaved_ending
  :rosette => prizes.has_unsaved_rosette
  :setting => profile.has_failed
  :story => kept_story.has_failed
})

task try_again {
  run while @current.any(failure => failure.is_tried_again)

  loop {
    await sleep(5s)
    prizes.save_again()
    profile.save_again()
  }
}
