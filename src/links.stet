// A link to a folder may be switched during a run, as when a job is redone. The run stops if that
// would leave its URIs leading to the wrong job's media.

// Each case has the path that the link is on, as the user gave it.
pub type Switched = playlist(path: Text) | output(path: Text)

pub fn Switched.message(self) -> Text {
  match self {
    :playlist(path) => "{path}: a link on its path was switched while it was read"
    :output(path) => "{path}: a link on its path was switched during the run"
  }
}
