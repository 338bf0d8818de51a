// Where a dancer stands in a class or a course.
import ./parts { Choice, Part }

// A sign-up with nothing to say whose it is. `part` is none while they wait.
pub data Standing { choice: Choice, part: Part? }

// Takes a dancer's sign-up in each open week. Someone whom none of them lists has left the course.
pub fn is_on_course(open_weeks: [Standing?]) -> Bool { open_weeks.any(it => it is not none) }
