// Values that several modules' tests share.
import ./curriculum { Course, Curriculum, ElectiveGroup, Level, Outcome }
import ./evidence { Assessment, Claim, Evidence }
import ./names { Code }

// Everyone takes "intro", and two of three options. Ann leads all but "essay", which is Bo's.
pub fn biology() -> Curriculum {
  Curriculum {
    outcomes: [
      Outcome { code: "design", title: "Design an experiment", required_level: :mastered },
      Outcome { code: "write", title: "Write a report", required_level: :practiced },
    ],
    courses: [
      Course { code: "intro", title: "Introduction", lead: "ann" },
      Course { code: "lab", title: "Laboratory", lead: "ann" },
      Course { code: "field", title: "Fieldwork", lead: "ann" },
      Course { code: "essay", title: "Essay", lead: "bo" },
    ],
    required: ["intro"],
    electives: [ElectiveGroup { code: "options", pick: 2, courses: ["lab", "field", "essay"] }],
  }
}

// A course that has an exam, and cites it for each of these outcomes.
pub fn examining(outcomes: [Code], level: Level) -> Evidence {
  var evidence = Evidence {}
  evidence.assessments["exam"] = Assessment { title: "Final exam", kind: :exam }
  for outcome in outcomes {
    evidence.claims[outcome] = Claim { level, assessments: ["exam"] }
  }

  evidence
}
