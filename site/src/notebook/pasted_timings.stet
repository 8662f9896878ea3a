// Reads pasted timings, for the form to show before they're added.
import ../working/clock { TimeScale }
import ./cells
import ./lines { Line }
import ./refusals { Problem }
import ./star { Kind, Timing }
import ./timing_fields { Fields }

pub data PastedTiming { label: Text, scale: TimeScale, timing: Timing, kind: Kind = :primary }
pub data Timings { found: List<PastedTiming>, problems: List<Problem> }

// Each line has a time, and then the fields that timing_fields.stet lists.
pub fn read(text: Str, chosen: TimeScale?, unmarked: Kind = :primary) -> Timings {
  // Each timing has the time and the clock of one and the same line, and no line goes unmentioned.
  spec split = lines.of_timings(cells.filled(text), chosen)
  claim every pasted in result.found {
    any timed in split.0 {
      identical(pasted.timing.time, timed.0.time) and pasted.scale == timed.0.scale
    }
  }

  claim result.found.size + result.problems.size == split.0.size + split.1.size

  (timed, problems) = lines.of_timings(cells.filled(text), chosen)
  Timings { found: timed.map(((line, fields)) => timing_on(line, fields, unmarked)), problems }
}

fn timing_on(line: Line, fields: Fields, unmarked: Kind) -> PastedTiming {
  Fields { mark, error, is_error_assumed, label } = fields
  timing = Timing { time: line.time, error, is_error_assumed }
  PastedTiming { label, scale: line.scale, timing, kind: mark else unmarked }
}
