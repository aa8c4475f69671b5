// Mixes one block. A block takes nothing from the one before it but its position and the levels so
// far, so it doesn't matter where the blocks are cut.
import ./envelope { Envelope, Span, end_of_time }
import ./fixed { Gain, Sample, fraction_bits, max_product, max_sample, min_sample, unity }
import ./track { Levels, max_tracks }

// The exact sums for the samples from `start` on, before any rounding.
pub type Bus { pub readonly start: Size, pub readonly sums: List<Int>, pub readonly tracks: Size }
  claim @start + @sums.size <= end_of_time and @tracks <= max_tracks
  claim all_within(@sums, @tracks * max_product)

spec fn all_within(sums: [Int], limit: Int) -> Bool {
  every i in 0..sums.size { -limit <= sums[i] <= limit }
}

// A sum that's within this has room for one more track.
const headroom = (max_tracks - 1) * max_product

pub fn Bus.new(start: Size, end: Size) -> Bus {
  require start <= end
  claim result.start == start and result.tracks == 0 and result.sums.size == end - start
  claim every i in 0..result.sums.size { result.sums[i] == 0 }

  Bus { start, sums: List.filled(end - start, 0), tracks: 0 }
}

// Adds a track's part of this block. There are fewer samples than sums if the rest are silent.
pub fn Bus.add(edit self, envelope: Envelope, samples: [Sample]) {
  require samples.size <= @sums.size, @tracks < max_tracks
  claim never panics
  claim terminates
  claim @start == old @start and @tracks == old @tracks + 1 and @sums.size == old @sums.size
  claim every i in 0..@sums.size {
    @sums[i]
      == (old @sums)[i]
        + if i < samples.size { samples[i] * envelope.gain_at(@start + i) } else { 0 }
  }

  var done: Size = 0
  while done < samples.size {
    // The sums before `done` have this track in them, and the rest don't yet.
    invariant every i in 0..done {
      @sums[i] == (old @sums)[i] + samples[i] * envelope.gain_at(@start + i)
    }

    invariant every i in done..@sums.size { @sums[i] == (old @sums)[i] }
    decreases samples.size - done

    at = @start + done
    span = envelope.span_at(at)
    stop = min(samples.size, span.end - @start)
    if span.from == span.to {
      add_level(edit @sums[done..stop], samples[done..stop], span.from)
    } else {
      add_ramp(edit @sums[done..stop], samples[done..stop], span, at)
    }

    done = stop
  }

  @tracks += 1
}

simd fn add_level(edit sums: [Int], samples: [Sample], gain: Gain) {
  require sums.size == samples.size
  proved require all_within(sums, headroom)
  claim never panics
  claim every i in 0..sums.size { sums[i] == (old sums)[i] + samples[i] * gain }

  for i, sample in samples { sums[i] += Int(sample) * gain }
}

// Divides once to find the gain at sample `at`, and then steps along the line. It carries the
// remainder, so each gain is the one that a division would give, and nothing drifts.
fn add_ramp(edit sums: [Int], samples: [Sample], span: Span, at: Size) {
  require sums.size == samples.size, span.start <= at < span.end, at + samples.size <= span.end
  proved require all_within(sums, headroom)
  claim never panics
  claim every i in 0..sums.size { sums[i] == (old sums)[i] + samples[i] * span.gain_at(at + i) }

  length = span.end - span.start
  distance = Int(span.to - span.from).abs()
  direction = if span.to < span.from { -1 } else { 1 }
  (step, step_remainder) = (distance / length, distance % length)
  progress = i128(distance) * (at - span.start)

  var moved = Int(progress / length), remainder = Int(progress % length)
  for i, sample in samples {
    // `moved` and `remainder` are what dividing would give for this sample.
    invariant 0 <= remainder < length
      and moved * length + remainder == distance * (at + i - span.start)
    invariant 0 <= moved <= distance

    proof division_is_unique(distance * (at + i - span.start), length, moved, remainder)
    sums[i] += Int(sample) * (span.from + direction * moved)
    moved += step
    remainder += step_remainder
    if remainder >= length {
      moved += 1
      remainder -= length
    }
  }
}

// Rounds and saturates the sums, and adds this block to the levels.
pub simd fn Bus.finish(self, edit levels: Levels) -> List<Sample> {
  require levels.clipped <= @start
  claim never panics
  claim result.size == @sums.size and every i in 0..result.size { result[i] == sample_of(@sums[i]) }
  claim is_metered(old levels, @start, @sums, levels)

  var samples = List.filled(@sums.size, Sample(0)), peak: i32 = 0, clipped = 0
  for i, sum in @sums {
    invariant every k in 0..i { samples[k] == sample_of(@sums[k]) }
    invariant peak == peak_of(@sums[..i]) and clipped == @sums[..i].count(each => is_clipped(each))

    sample = saturate(round(sum))
    samples[i] = sample
    peak = max(peak, max(sample, -sample))
    clipped += Int(clips(sum))
  }

  levels.peak = max(levels.peak, Int(peak))
  levels.clipped += clipped
  if clipped > 0 and levels.first_clipped is none {
    levels.first_clipped = @sums.find_where(clips).map(i => Size(@start + i))
  }

  samples
}

fn round(sum: Int) -> Int { (sum + unity / 2) >> fraction_bits }

fn saturate(value: Int) -> Sample { Sample(min(max(value, min_sample), max_sample)) }

fn clips(sum: Int) -> Bool { saturate(round(sum)) != round(sum) }

// The claims above are written in these terms.

pub spec fn rounded(sum: Int) -> Int { (sum + unity / 2).floor_div(unity) }

pub spec fn is_clipped(sum: Int) -> Bool { rounded(sum) < min_sample or rounded(sum) > max_sample }

pub spec fn sample_of(sum: Int) -> Int {
  if not is_clipped(sum) { rounded(sum) } else if sum < 0 { min_sample } else { max_sample }
}

pub spec fn peak_of(sums: [Int]) -> Int {
  last = sums.last() else return 0
  max(peak_of(sums[..sums.size - 1]), sample_of(last).abs())
}

// Whether `after` is `before` with these sums added, where the first of them is sample `start`.
pub spec fn is_metered(before: Levels, start: Int, sums: [Int], after: Levels) -> Bool {
  after.peak == max(before.peak, peak_of(sums))
    and after.clipped == before.clipped + sums.count(each => is_clipped(each))
    and if before.first_clipped is none and sums.find_where(each => is_clipped(each)) is some(i) {
      after.first_clipped is some(first) and first == start + i
    } else {
      after.first_clipped == before.first_clipped
    }
}
