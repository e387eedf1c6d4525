import json { Json }
import ./ladder
import ./rain
import ./script { Topic }
import ./soup

pub table Story | title: Str {
  ladder        | "The Borrowed Ladder"
  soup          | "Last Night's Soup"
  rain          | "A Chance of Rain"
}

pub Story is Json

// A story's topics are numbered by how far they are from the one that it began with.
pub fn Story.topic(self, drift: Int) -> Topic {
  match self {
    :ladder => ladder.topics[drift]
    :soup => soup.topics[drift]
    :rain => rain.topics[drift]
  }
}

pub fn Story.next(self) -> Story { Story.all[(Int(self) + 1) % Story.all.size] }
