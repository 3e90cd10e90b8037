// Today's counts of sample tubes and holes, and the runs that they take. Every step shares them, so
// every step is loaded in the same way.
import ./balance { Rotor }
import ./loading { Run, SampleCount }
import ./pattern { HoleCount }
import ./shared { Shared }

pub fn runs(shared: Shared) -> List<Run>? {
  claim (result is not none)
    == (shared.entered(:holes) is not none and shared.entered(:samples) is not none)

  // Each of the typed number of samples is in one hole, and no other sample is in any.
  claim if result is some(found) {
    shared.entered_whole(:samples) is some(samples) and every number: Int {
      found.sum(run => run.holes_with(number)) == Int(1 <= number <= samples)
    }
  }

  claim if result is some(found) {
    every run in found { shared.entered_whole(:holes) == some(run.holes.size) }
  }

  // One run fewer wouldn't hold them.
  claim if result is some(found) {
    shared.entered_whole(:holes) is some(holes)
      and shared.entered_whole(:samples) is some(samples)
      and (found.size - 1) * holes < samples
  }

  rotor = Rotor { holes: try HoleCount.of(try shared.whole(:holes)), pairs_only: shared.pairs_only }
  loading.plan(rotor, try SampleCount.of(try shared.whole(:samples)))
}

pub fn add_samples(edit shared: Shared, change: Int) {
  // A count moves by just that change, and what was typed is never replaced by anything else.
  spec typed = (old shared).text(:samples)
  claim match (old shared).entered_whole(:samples) {
    some(count) if 1 <= count + change <= 240 => shared.text(:samples) == "{count + change}"
    none if typed.is_blank() and change > 0 => shared.text(:samples) == "1"
    else => shared.text(:samples) == typed
  }

  if shared.text(:samples).is_blank() and change > 0 {
    shared.typed[:samples] = "1"
  } else if shared.whole(:samples) is some(count)
      and SampleCount.of(count + change) is some(stepped) {
    shared.typed[:samples] = "{stepped}"
  }
}
