// Why recordings can't be averaged.

pub type Problem =
  | no_recordings
  | bad_recording(name: Text, flaw: Flaw)
  | channel_options(given: Size, channels: Size)

pub type Flaw =
  | repeated_name
  | no_channels
  | channel_count(found: Size, expected: Size)
  | uneven_channels
  | too_short
  | bad_value(channel: Size, sample: Size)

Problem is Shown {
  fn text(self) -> Text {
    match self {
      :no_recordings => "there are no recordings to average"
      :bad_recording(name, flaw) => "recording \"{name}\" {flaw}"
      :channel_options(given, channels) => {
        "the options describe {given.with_noun("channel", "channels")}, but the recordings have {channels}"
      }
    }
  }
}

Flaw is Shown {
  fn text(self) -> Text {
    match self {
      :repeated_name => "has the same name as another"
      :no_channels => "has no channels"
      :channel_count(found, expected) => {
        "has {found.with_noun("channel", "channels")}, but the first recording has {expected}"
      }
      :uneven_channels => "has channels of different lengths"
      :too_short => "has fewer than 2 samples"
      :bad_value(channel, sample) => {
        "has a value that isn't a number from -1e90 to 1e90, at sample {sample} of channel {channel}"
      }
    }
  }
}
