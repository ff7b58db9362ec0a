// Rebuilds half of the largest record, which takes the most work. That's under a second with
// `stet build`, but over a minute unoptimized, which is how the scripts in test/ are run.

import /test/largest_record { is_rebuilt }

fn main() -> u8 {
  if is_rebuilt(spares: 127) { return 0 }
  Log.line("the record didn't come back")
  1
}
