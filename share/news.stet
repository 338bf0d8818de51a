// What a dancer or a teacher is told when someone else's action affects them.
import ./parts { Part }

pub type News = admitted(Part) | part_changed(Part) | removed | moved | canceled

pub fn News.sentence(self, title: Str) -> Text {
  match self {
    :admitted(part) => "You're in {title}, {part.verb()}"
    :part_changed(part) => "You're now {part.verb()} in {title}"
    :removed => "You've been taken off the list for {title}"
    :moved => "{title} has a new time or place"
    :canceled => "{title} has been canceled"
  }
}
