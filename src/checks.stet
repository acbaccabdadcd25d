// Decides which section of the description, if any, each run is checked against.
import ./description { Description, Section }
import ./runs { Run }

pub type Standing =
  | undescribed  // There's no description.
  | unfitted     // No section fits the run.
  | unclear      // Several sections fit it, or the one that does fits another run too.
  | checked(Section)

pub fn standing_of(run: Run, all_runs: [Run], book: Description?) -> Standing {
  claim (result is :undescribed) == (book is none)
  claim if book is some(described) {
    (result is :unfitted) == every section in described.sections { not fits(section, run) }
  }

  // A run is checked exactly when just one section fits it, and that fits no other run.
  claim if result is :checked(section) {
    book is some(described) and described.sections.has(section) and fits(section, run)
  }

  claim if book is some(described) {
    every section in described.sections {
      if fits(section, run) {
        (result == :checked(section))
          == (described.sections.count(each => fits(each, run)) == 1
            and all_runs.count(each => fits(section, each)) <= 1)
      }
    }
  }

  some(described) = book else return :undescribed
  fitting = described.sections.filter(section => fits(section, run))
  if fitting.is_empty() { return :unfitted }
  if fitting.size > 1 or all_runs.count(other => fits(fitting[0], other)) > 1 { return :unclear }
  :checked(fitting[0])
}

pub fn fits(section: Section, run: Run) -> Bool {
  section.numerals == run.numerals and run.surroundings.any(name => section.pattern.matches(name))
}
