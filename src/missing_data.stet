// Finds the steps in which the logger lost a row or a value.
import ./disturbance_rules { is_missing }
import ./logs { Span, TestLog, covers, marked_spans }

// A missed value spoils the step on each side of its reading.
pub fn find(log: TestLog, max_step: Duration) -> List<Span> {
  claim every span in result { span.first < span.end }
  claim every step in 0..log.readings.size - 1 {
    covers(result, step) == is_missing(log, step, max_step)
  }

  marked_spans(List.filled_by(log.step_count(), step => {
    log.is_gap(step, max_step)
      or not log.readings[step].is_complete()
      or not log.readings[step + 1].is_complete()
  }))
}
