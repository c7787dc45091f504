// Values that several modules' tests share.
import ./curriculum { Course, Curriculum, ElectiveGroup, Outcome }

// Everyone takes "intro", and two of three options. Ann leads all but "essay", which is Bo's.
pub fn biology() -> Curriculum {
  Curriculum {
    outcomes: [
      Outcome { code: "design", title: "Design an experiment", required_level: :mastered },
      Outcome { code: "write", title: "Write a report", required_level: :practiced },
    ],
    courses: [
      Course { code: "intro", title: "Introduction", lead: "ann" },
      Course { code: "lab", title: "Laboratory", lead: "ann" },
      Course { code: "field", title: "Fieldwork", lead: "ann" },
      Course { code: "essay", title: "Essay", lead: "bo" },
    ],
    required: ["intro"],
    electives: [ElectiveGroup { code: "options", pick: 2, courses: ["lab", "field", "essay"] }],
  }
}
