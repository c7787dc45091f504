// The departments that scenes start from.
import json
import server/scenarios { Reply, TestClient }
import ../curriculum { Course, Curriculum, ElectiveGroup, Outcome }
import ../names { Code }
import ../samples { biology }
import ./requests {
  add_person, approve, confirm, examine, expect_saved, fetch_curriculum, hand_over, naming,
  put_curriculum, start_next_year,
}

// ## Biology

pub data Department { ann: TestClient, bo: TestClient, cy: TestClient }

// Sets up biology for 2027. Ann and Bo lead its courses, and Cy is on the committee.
pub fn set_up_department() -> Department {
  people = Department { ann: add_person("ann"), bo: add_person("bo"), cy: add_person("cy", true) }
  expect put_curriculum("2027", json.encode(biology())).status() == 200
  people
}

// In this 2027, every route takes "intro", and at least one of "lab" and "field".
pub fn set_up_covered_year() -> Department {
  people = set_up_department()
  examine(people.ann, "intro", "write")
  for course in ["lab", "field"] { examine(people.ann, course, "design") }
  people
}

// ## README.md's example

// Its curriculum, with just these courses and outcomes.
pub fn example(courses: [Code], outcomes: [Code]) -> Text {
  json.encode(Curriculum {
    outcomes: outcomes.map(code => Outcome {
      code,
      title: "An outcome",
      required_level: :mastered,
    }),
    courses: courses.map(code => Course { code, title: "A course", lead: "ann" }),
    required: courses.filter(code => code == "intro"),
    electives: [
      ElectiveGroup {
        code: "practical",
        pick: 1,
        courses: courses.filter(code => code != "intro"),
      },
    ],
  })
}

// Follows the example until Ann has saved the claim of "field". 2027 is then a covered draft at
// revision 5, in which Ann leads every course. Returns Ann, and Cy, who is on the committee.
pub fn start_example() -> (TestClient, TestClient) {
  (ann, cy) = (add_person("ann"), add_person("cy", true))
  expect_saved(put_curriculum("2027", example(["intro", "lab", "field"], ["design"])), 1)
  for course in ["lab", "field"] { examine(ann, course, "design") }
  (ann, cy)
}

// Follows the example to its end, where 2027 is approved at revision 5 and 2028 is its copy.
pub fn run_example() -> (TestClient, TestClient) {
  (ann, cy) = start_example()
  expect_saved(approve(cy, 5), 5)
  start_next_year()
  (ann, cy)
}

pub const both_unconfirmed: List<Text> = [
  "lab ann design: unconfirmed",
  "field ann design: unconfirmed",
]

pub fn edit_2028(change: fn(edit Curriculum)) -> Reply {
  var curriculum = json.decode<Curriculum>(fetch_curriculum("2028"))
  change(edit curriculum)
  put_curriculum("2028", json.encode(curriculum))
}

// Goes on from `start_example`: hands Ann's courses to Di, who confirms them, which takes 2027 to
// revision 8. Returns the curriculum as it was fetched before.
pub fn fetch_and_hand_over(di: TestClient) -> Text {
  old_copy = fetch_curriculum()
  expect old_copy == naming(example(["intro", "lab", "field"], ["design"]), 5)
  expect hand_over("ann", "di").body
    == `{"years":[{"year":"2027","revision":6,"courses":["intro","lab","field"]}],`
      + `"approved_years":[]}`
  expect_saved(confirm(di, "lab", 6), 7)
  expect_saved(confirm(di, "field", 6), 8)
  old_copy
}
