// The logistic model. model.py answers the port, in a sandbox with no files and no network.
import glue
import ./counters { Count }

// What the model knows about a disk, from seven readings in a row.
pub data Summary {
  reallocated_sectors: Count,
  newly_reallocated_sectors: Count,
  peak_pending_sectors: Count,
  power_on_hours: Count,
  median_temperature: Int,
}

pub data Example { summary: Summary, failed_soon: Bool }

// A trained model, which stays in Python.
pub foreign type Model

// Training takes over a minute for five years of 1,000 disks, and longer for more. The command has
// nothing else to do meanwhile, so it has no `within`.
pub port Logistic {
  // With only one outcome among the examples, no weights fit best.
  Model.train(examples: [Example]) readonly -> Model fails glue.LibraryError
    require examples.any(example => example.failed_soon)
    require examples.any(example => not example.failed_soon)

  Model.score(self, summary: Summary) readonly -> F64 fails glue.LibraryError
    guarded claim if succeeds { 0.0 <= result <= 1.0 }
}
