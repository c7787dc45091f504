// The stored data, and the rules that every change to it has to pass.
import error
import server/saved_state { Tx }
import server/store
import ./curriculum { Curriculum }

// The administrator signs in with the token in ADMIN_TOKEN, and has no row in `people`.
pub const admin_name = "admin"
pub const admin_role = 1

// Whether someone leads a course isn't kept here, since each year's curriculum says that.
pub data Person { is_on_committee: Bool, token_hash: Text? }

pub data PersonIndexes { token_hash: store.Index<Text> }

pub PersonIndexes is store.Indexes<Text, Person> {
  fn add_keys(edit self, _name: Text, person: Person) {
    if person.token_hash is some(hash) { @token_hash.add_unique(hash) }
  }
}

// `revision` goes up with each change to the year's map.
pub data Status { revision: Int }

// A year is the key of the other tables. Its status is kept apart from its curriculum, since it
// changes far more often.
pub type State {
  pub people: store.Table<Text, Person, store.InMemory, PersonIndexes> = store.Table(),
  pub years: store.Table<Text, Status> = store.Table(),
  pub curricula: store.Table<Text, Curriculum> = store.Table(),
}

pub State is store.Tables

pub const database = saved_state.Database<State>.new()

// Call this in every change to a year's map. The first call creates the year.
pub fn State.revise(edit self, year: Str) -> Status {
  status = Status { revision: (@years.get(year)?.revision else 0) + 1 }
  @years.put(year, status)
  status
}

pub State is saved_state.Stored {
  // A token may be revoked while a request that used it is waiting for its turn to write.
  fn check_caller(self, user: saved_state.AppUser, _now: Moment) {
    hash = user.key_hash else return
    if @people.get(user.id)?.token_hash != hash { fail error.new(401, code: "token_revoked") }
  }

  fn rules(before: State, after: State, edit tx: Tx) {
    State { people, years, curricula } = after  // A new table won't compile until it's listed here.
    is_admin = tx.role == admin_role

    admin_manages_people = people.all_changes(before.people, (_, _, _) => is_admin)
    tx.guard_rule("only the administrator manages people", admin_manages_people)

    admin_sets_up = curricula.all_changes(before.curricula, (_, _, _) => is_admin)
    tx.guard_rule("only the administrator sets up a year", admin_sets_up)

    is_revised = curricula.all_changes(before.curricula, (year, _, _) => {
      years.get(year) is some(status)
        and status.revision > (before.years.get(year)?.revision else 0)
    })

    tx.guard_rule("each change to a map gives it a new revision", is_revised)
  }
}
