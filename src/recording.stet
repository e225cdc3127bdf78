// What a recorder has to do, a second at a time. Only claims use this, and it calls none of the
// planner's code.
import ./mission { Batch, Flow }

pub spec fn rate_in(flow: Flow, second: Int) -> Int {
  if flow.span.start <= second < flow.span.end { flow.rate } else { 0 }
}

pub spec fn gathered_in(batches: [Batch], second: Int) -> Int {
  batches.sum(batch => rate_in(batch.flow, second))
}
