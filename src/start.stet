// Finds the curve that the rounds start from.

import ./barycenter { Fit, Track, averaged }
import ./options { Options }
import ./path { Pair }
import ./routes { Warping }
import ./series { Series }

// Trying a recording as the start costs as much as a round, so only this many are tried.
const candidate_count = 8

// Returns the average of the recordings, as aligned with the one that's most like the others. A
// point-by-point mean would be a worse start, since the rounds seldom merge its smeared peaks.
pub fn starting_curve(tracks: [Track], steps: Size, warping: Warping, options: Options) -> Series {
  candidates = tracks.sorted_by(track => (track.series.length - steps).abs())
  fits = candidates.first_items(candidate_count)
    .map(candidate => { Fit(tracks, stretched(candidate.series, [], steps), warping) })

  best = fits.min_by(fit => fit.total_cost()) else panic("there's at least one recording")
  averaged(tracks, best, options.votes)
}

// Changes a series' length, at an even pace between one anchor and the next.
fn stretched(series: Series, anchors: [Pair], steps: Size) -> Series {
  blank = Series(List.filled(series.channels.size, List.filled(steps, 0.0)))
  even = Warping { weights: [], max_shift: 0 }
  averaged([Track { series, anchors }], Fit([Track { series, anchors }], blank, even), :per_sample)
}
