import json { Json }
import ./ladder
import ./rain
import ./script { Drift, Topic, replies_per_story }
import ./soup

pub table Story | title: Str {
  ladder        | "The Borrowed Ladder"
  soup          | "Last Night's Soup"
  rain          | "A Chance of Rain"
}

pub Story is Json

// A story's topics are numbered by how far they are from the one that it began with.
pub fn Story.topic(self, drift: Drift) -> Topic {
  claim never panics

  // Each change of topic uses up a reply, and a topic needs a remark for each reply that's left.
  claim result.remarks.size >= replies_per_story - drift

  match self {
    :ladder => ladder.topics[drift]
    :soup => soup.topics[drift]
    :rain => rain.topics[drift]
  }
}

pub fn Story.next(self) -> Story { Story.all[(Int(self) + 1) % Story.all.size] }

expect Story.all.map(story => story.next()) == [:soup, :rain, :ladder]
