import ./ladder
import ./script { Topic }

pub table Story | title: Str {
  ladder        | "The Borrowed Ladder"
}

// A story's topics are numbered by how far they are from the one that it began with.
pub fn Story.topic(self, drift: Int) -> Topic {
  match self {
    :ladder => ladder.topics[drift]
  }
}

pub fn Story.next(self) -> Story { Story.all[(Int(self) + 1) % Story.all.size] }
