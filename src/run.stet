// A recording as one requirement sees it.

import ./formula { View }
import ./parser { Compiled }
import ./recording { Samples }
import ./track { Track }

// A run's samples, and a view of the tracks that were made from them.
pub data Run { samples: read Samples, view: View }

// Returns the run from its first sample to its last.
pub fn Run.whole(samples: Samples, tracks: [Track]) -> Run {
  require samples.times.size > 0

  // Other claims are about this run, so a slip here mustn't be able to change what they mean.
  claim identical(result.samples, samples) and identical(result.view.tracks, tracks)
  claim result.view.start == 0
    and result.view.known == result.view.end
    and result.view.end == samples.times[samples.times.size - 1] - samples.times[0]

  Run { samples, view: View { tracks, known: samples.end(), end: samples.end() } }
}

// Whether the tracks are those of this requirement's conditions.
pub spec fn Run.is_for(self, compiled: Compiled) -> Bool {
  @samples.times.size > 0
    and @samples.columns.size == compiled.signals.size
    and @view.known <= @view.end
    and @samples.times[0] + @view.end == @samples.times[@samples.times.size - 1]
    and @view.tracks.size == compiled.conditions.size
    and every i in 0..compiled.conditions.size {
      @samples.is_track_of(compiled.conditions[i], @view.tracks[i])
    }
}

// Whether the view is of all of the run, too.
pub spec fn Run.is_whole_for(self, compiled: Compiled) -> Bool {
  @is_for(compiled) and @view.start == 0 and @view.known == @view.end
}
