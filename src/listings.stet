// Checks the streaming service's list of what's online against the streaming periods.
import ./calendar { Stretch }
import ./names { Episode, Name }

// One unbroken stretch in which an episode is online, or is booked to be.
pub data Row {
  reference: Text,  // The caller's own label for it, such as a file and a line.
  episode: Episode,
  online: Stretch,
  license: Name? = none,  // The id of the only license that it may use, if the desk names one.
}
