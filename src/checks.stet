// Decides which section of the description, if any, each run is checked against.
import ./description { Description, Section }
import ./runs { Run }

pub type Standing =
  | undescribed  // There's no description.
  | unfitted     // No section fits the run.
  | unclear      // Several sections fit it, or the one that does fits another run too.
  | checked(Section)

pub fn standing_of(run: Run, all_runs: [Run], book: Description?) -> Standing {
  some(described) = book else return :undescribed
  fitting = described.sections.filter(section => fits(section, run))
  if fitting.is_empty() { return :unfitted }
  if fitting.size > 1 or all_runs.count(other => fits(fitting[0], other)) > 1 { return :unclear }
  :checked(fitting[0])
}

pub fn fits(section: Section, run: Run) -> Bool {
  section.numerals == run.numerals and run.surroundings.any(name => section.pattern.matches(name))
}
