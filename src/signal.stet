// The sensor's samples on their way through the filter, however they arrive. The latest ones are
// kept, and are looked up by their positions in the whole recording.
import ./filter { Filter, Level }
import ./samples { sample_at }
import ./timebase { Timebase }

// An edge can be this many of the filter's spans old when it's found.
const recent_spans = 3

pub type Signal {
  pub readonly filter: Filter,
  pub readonly half_frame: Size,  // The fewest samples that count as a frame.
  pub readonly now: Size = 0,     // How many samples have been through the filter.

  // The samples that an edge or its dip may yet be found in, and then those still to be filtered.
  pub readonly kept: List<u8> = [],
  pub readonly kept_from: Size = 0,

  pub readonly recording: ProofOnly<List<u8>> = proof_only([]),  // Every byte so far.
}
  claim 2 * @kept_from <= 2 * @now <= @recording.size and @kept == @recording[2 * @kept_from..]

pub fn Signal.new(timebase: Timebase) -> Signal {
  Signal { filter: Filter.new(timebase), half_frame: timebase.half_frame() }
}

// Takes the next bytes of the recording, which may end anywhere.
pub inline fn Signal.add(edit self, bytes: [u8]) {
  @recording = proof_only(@recording + bytes)
  @kept.extend(bytes)
}

pub inline fn Signal.has_block(self) -> Bool {
  2 * (@now + @filter.block_samples - @kept_from) <= @kept.size
}

// Filters the next block, and returns the level at its end.
pub inline fn Signal.next_level(edit self) -> Level {
  from = 2 * (@now - @kept_from)
  level = @filter.push(@kept[from..from + 2 * @filter.block_samples])
  @now += @filter.block_samples
  level
}

// Whether the filter has had too few samples for its level to mean anything.
pub inline fn Signal.is_filling(self) -> Bool { @now <= @filter.span() }

// Returns the bytes of these samples.
pub inline fn Signal.between(self, from: Int, to: Int) -> [u8] {
  @kept[2 * (from - @kept_from)..2 * (to - @kept_from)]
}

pub inline fn Signal.recent_samples(self) -> Int { recent_spans * @filter.span() }

pub inline fn Signal.recent(self) -> [u8] { @between(@now - @recent_samples(), @now) }

// Returns one unfiltered sample, in the filter's units.
pub inline fn Signal.level_at(self, at: Size) -> Level {
  @filter.level_of(sample_at(@kept, at - @kept_from))
}

// Keeps just the recent samples, and the half frame before them.
pub inline fn Signal.forget_old(edit self) {
  keep_from = max(@now - @recent_samples() - @half_frame, 0)
  @kept.remove_range(0, 2 * (keep_from - @kept_from))
  @kept_from = keep_from
}

pub spec fn Signal.kept_limit(self) -> Int {
  2 * (recent_spans * @filter.span() + @half_frame + @filter.block_samples)
}
