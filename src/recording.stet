// What the caller supplies, and the checks on it.

import ./problem { Flaw, Problem }

// Values and weights up to this size can be squared, multiplied and added up without overflow.
pub const max_magnitude = 1e90

// A moment that the caller has identified. Landmarks correspond if they have the same name.
pub data Landmark { name: Text, sample: Int }

// One repetition, sampled at even intervals.
pub data Recording {
  // Identifies the recording in results and failures.
  name: Text,
  // One list of samples for each channel, all of the same length.
  channels: List<List<F64>>,
  // These may be listed in any order, since their samples say which comes first.
  landmarks: List<Landmark> = [],
}

internal fn Recording.length(self) -> Size { @channels[0].size }

// Fails unless the recordings can be averaged together.
pub fn check_all(recordings: [Recording]) fails Problem {
  first = recordings.first() else fail :no_recordings
  var names = Set<Text>()
  for recording in recordings {
    if names.has(recording.name) { fail :bad_recording(recording.name, :repeated_name) }
    names.add(recording.name)

    if recording.flaw(first.channels.size) is some(flaw) {
      fail :bad_recording(recording.name, flaw)
    }
  }
}

fn Recording.flaw(self, channel_count: Size) -> Flaw? {
  first = @channels.first() else return :no_channels
  if @channels.size != channel_count { return :channel_count(@channels.size, channel_count) }
  if @channels.any(samples => samples.size != first.size) { return :uneven_channels }

  // A single sample has no duration, so there would be nothing to measure its timing against.
  if first.size < 2 { return :too_short }

  for channel, samples in @channels {
    if samples.find_where(value => not (value.abs() <= max_magnitude)) is some(sample) {
      return :bad_value(channel, sample)
    }
  }

  var names = Set<Text>()
  for landmark in @landmarks {
    if not 0 <= landmark.sample < first.size { return :landmark_outside(landmark.name) }
    if names.has(landmark.name) { return :repeated_landmark(landmark.name) }
    names.add(landmark.name)
  }

  none
}
