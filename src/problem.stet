// Why recordings can't be averaged or judged.

import bytes { Bytes }
import json { Json }

pub type Problem =
  | no_recordings
  | bad_recording(name: Text, flaw: Flaw)
  | channel_options(given: Size, channels: Size)
  // Each link's later landmark is the next one's earlier, and the last leads back to the first.
  | conflicting_landmarks(circle: List<Precedence>)

// All the recordings in which one landmark comes before another.
pub data Precedence { earlier: Text, later: Text, recordings: List<Text> }

pub type Flaw =
  | repeated_name
  | no_channels
  | channel_count(found: Size, expected: Size)
  | uneven_channels
  | too_short
  | bad_value(channel: Size, sample: Size)
  | landmark_outside(landmark: Text)
  | repeated_landmark(landmark: Text)
  // This comes only from `skip_bad`, where the first recording may be the one that's wrong.
  | channels_unlike_kept(found: Size, expected: Size)
  // The rest come only from judging.
  | channels_unlike_norm(found: Size, expected: Size)
  | unknown_landmark(landmark: Text)
  // The recording has them in this order, and the norm has them the other way round.
  | reversed_landmarks(earlier: Text, later: Text)

// A shape holds flaws, and a caller's own JSON or bytes can hold a shape.
Flaw is Json, Bytes

Problem is Shown {
  fn text(self) -> Text {
    match self {
      :no_recordings => "there are no recordings to average"
      :bad_recording(name, flaw) => "recording \"{name}\" {flaw}"
      :channel_options(given, channels) => {
        "the options describe {given.with_noun("channel", "channels")}, but the recordings have {channels}"
      }
      :conflicting_landmarks(circle) => {
        "landmarks come in conflicting orders: {circle.map(link => link.text()).join("; ")}"
      }
    }
  }
}

Precedence is Shown {
  fn text(self) -> Text {
    names = @recordings.map(name => "\"{name}\"").join(", ")
    "\"{@earlier}\" is before \"{@later}\" in {names}"
  }
}

Flaw is Shown {
  fn text(self) -> Text {
    match self {
      :repeated_name => "has the same name as another"
      :no_channels => "has no channels"
      :channel_count(found, expected) => {
        "has {found.with_noun("channel", "channels")}, but the first recording has {expected}"
      }
      :uneven_channels => "has channels of different lengths"
      :too_short => "has fewer than 2 samples"
      :bad_value(channel, sample) => {
        "has a value that isn't a number from -1e90 to 1e90, at sample {sample} of channel {channel}"
      }
      :landmark_outside(landmark) => "has the landmark \"{landmark}\" outside its samples"
      :repeated_landmark(landmark) => "marks \"{landmark}\" more than once"
      :channels_unlike_kept(found, expected) => {
        "has {found.with_noun("channel", "channels")}, but the kept recordings have {expected}"
      }
      :channels_unlike_norm(found, expected) => {
        "has {found.with_noun("channel", "channels")}, but the norm has {expected}"
      }
      :unknown_landmark(landmark) => "marks \"{landmark}\", which the norm doesn't have"
      :reversed_landmarks(earlier, later) => {
        "has \"{earlier}\" before \"{later}\", but the norm has them the other way round"
      }
    }
  }
}
