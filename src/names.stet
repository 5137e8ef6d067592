// What the children and the landings are called.
import ./race { Who }

// These run from the top of the house down.
pub const landing_names: List<Text> = ["attic", "upper landing", "lower landing", "pantry"]

pub table child_name(who: Who) -> Str {
  :player => "You"
  :rival  => "Pip"
}
