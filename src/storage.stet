// The two files: the project with its decisions, and the finished plan.
import io
import json { Json }
import ./deciding { Decision }
import ./listing { Listing }
import ./plan { Plan }
import ./project { Project }
import ./report

// Savings aren't stored, since they're worked out again from the decisions.
data Saved { project: Listing, decisions: List<Decision> = [] }
Saved is Json { is_saved = true }

pub data Error { message: Text }

// `own_contents` is what the file may hold if nothing else has touched it: what was last read or
// saved, and each failed save since then, because one of those may still have gone through.
pub type ProjectFile { path: Path, own_contents: List<List<u8>> }

// There's no plan if the file doesn't exist yet.
pub fn ProjectFile.open(path: Path) -> (ProjectFile, Plan?) {
  contents = io.read(path) catch e {
    if e.reason is :missing { return (ProjectFile { path, own_contents: [] }, none) }
    fail Error { message: "{e}" }
  }

  loaded = decode(contents)
  (ProjectFile { path, own_contents: [contents] }, loaded)
}

// Fails if someone else has changed the file, and leaves their work in it.
pub fn ProjectFile.save(edit self, current: Plan) {
  contents = encode(current).into_bytes()
  @own_contents.push_unique(contents)
  io.update(@path, wait: 2s, f: found => {
    if found is some(bytes) and not @own_contents.any(own => own == bytes) {
      fail Error { message: "something else has changed {@path.display()}" }
    }

    contents
  }) catch io.Error(e) {
    fail Error { message: "{e}" }
  }

  @own_contents = [contents]
}

pub fn encode(current: Plan) -> Text {
  saved = Saved { project: current.project.listing, decisions: current.decisions() }
  json.pretty(json.encode(saved)) + "\n"
}

fn decode(contents: [u8]) -> Plan {
  claim if succeeds {
    if json.decode_saved<Saved>(contents) returns saved {
      result.project.listing == saved.project and result.decisions() == saved.decisions
    }
  }

  saved = json.decode_saved<Saved>(contents) catch e {
    fail Error { message: explain(e, contents) }
  }

  checked = Project.new(saved.project) catch mistake { fail Error { message: mistake.message() } }
  Plan.new(checked, saved.decisions) catch e {
    fail Error { message: "a decision about \"{e.feature}\" can't be made" }
  }
}

// The library blames an unknown key on a newer program, but this file is also written by hand.
fn explain(e: json.Error, contents: [u8]) -> Text {
  // In a logged path, a star stands for a key that the type doesn't have.
  (start, some(_)) = e.logged_path().cut('*') else return "{e}"
  place = start.trim_suffix(".")
  entry = match name_at(contents, place) {
    some(name) => "{place} (\"{name}\")"
    none => if place.is_empty() { "the file" } else { place }
  }

  "{entry} has a key that may be misspelled: \"{e.path.trim_prefix(start)}\""
}

// The name of the task, feature or version at a place such as project.tasks[1], or of who is away,
// if it has one.
fn name_at(contents: [u8], place: Str) -> Text? {
  document = json.parse(contents) catch _ { return none }
  var node = document.root()
  for step in place.split_in(ascii_set(".[]")) {
    if step.is_empty() { continue }
    node = if step.to_int() is some(index) { node.item(index) } else { node.at(step) }
  }

  try node.at(if place.starts_with("project.away") { "person" } else { "name" }).as_text()
}

// `last_written` is empty until this run has saved a plan.
pub type PlanFile { pub readonly path: Path, last_written: Text = "" }

pub fn PlanFile.new(take path: Path) -> PlanFile { PlanFile { path } }

// The file holds a plan that the user may want to keep, such as one with her notes in it.
pub data OtherPlan { contents: List<u8> }

// Replaces only a plan, so that naming the wrong file can't destroy a project. Unless it's the one
// that this run last wrote, the user has to have agreed to lose just those contents.
pub fn PlanFile.save(edit self, current: Plan, agreed: [u8] = []) {
  claim if not current.fits() { fails and io.update never called }

  text = report.plan_text(current) else fail Error { message: "the plan doesn't fit yet" }
  io.update(@path, wait: 2s, f: found => {
    if found is some(bytes) and not bytes.is_empty() {
      if not report.is_plan(bytes) {
        fail Error { message: "{@path.display()} holds something other than a plan" }
      }

      if bytes != text.bytes and bytes != @last_written.bytes and bytes != agreed {
        fail OtherPlan { contents: bytes }
      }
    }

    copy text.bytes
  }) catch io.Error(e) {
    fail Error { message: "{e}" }
  }

  @last_written = text
}
