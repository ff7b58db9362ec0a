// Heats 20,000 sealed blocks under each of two codes. That takes most of a minute unoptimized.

import /test/heated_records { is_near_target }

fn main() -> u8 {
  if is_near_target(hundreds_of_blocks: 200) { 0 } else { 1 }
}
