// The state of the interface, and what the user can do to it. Each change is saved as it's made.
import ./deciding { Choice }
import ./forms { Form }
import ./plan { Plan }
import ./proposal { EditQuestion, Proposal }
import ./queue { Queue }
import ./selection { Selection }
import ./storage { PlanFile, ProjectFile }

pub table Page | key: Char | title: Str {
  cut          | '1'       | "Cut"
  schedule     | '2'       | "Schedule"
  tasks        | '3'       | "Tasks"
  features     | '4'       | "Features"
  away         | '5'       | "Away"
}

pub type Notice = done(Text) | refused(Text)

// What the user is asked before something of hers is lost, or work comes or goes.
pub type Question = replace_plan(contents: List<u8>) | accept_form(EditQuestion)

pub type App {
  pub readonly queue: Queue,
  file: ProjectFile,
  pub readonly plan_file: PlanFile,
  has_changed: Bool = false,

  // Why the project's file is out of date, if it is.
  pub readonly save_problem: Text? = none,

  // The answer to the last key, if it needs one.
  pub notice: Notice? = none,

  pub page: Page = :cut,
  pub form: Form? = none,
  pub question: Question? = none,
  pub selected_booking: Size = 0,
  pub selection: Selection = Selection.new(),
}
  // No change goes without an attempt to save it, and the problem is cleared only by a save.
  claim every method {
    if ProjectFile.save called {
      (@save_problem is none) == ProjectFile.save returned _
    } else {
      @queue == old @queue and @save_problem == old @save_problem
    }
  }
  // What's saved is the plan as it is after the change.
  claim every method {
    every ProjectFile.save(_, saved) returned _ { saved == @queue.plan }
  }
  // No change is forgotten by the time of `finish`.
  claim every method {
    @has_changed or (not old @has_changed and @queue == old @queue)
  }

pub fn App.new(take current: Plan, take file: ProjectFile, take plan_path: Path) -> App {
  App { queue: Queue.new(current), file, plan_file: PlanFile.new(plan_path) }
}

pub fn App.choose(edit self, choice: Choice) {
  claim @queue == ((old @queue).after(choice) else old @queue)

  if @queue.after(choice) is some(next) { @change_to(next) }
}

pub fn App.undo(edit self) {
  claim @queue.plan == ((old @queue).plan.undone() else (old @queue).plan)

  if @queue.plan.undone() is some(earlier) { @change_to(Queue.new(earlier)) }
}

pub fn App.reconsider(edit self) {
  claim plan.is_one_decision_on((old @queue).plan, @queue.plan)

  var next = copy @queue.plan
  next.reconsider()
  @change_to(Queue.new(next))
}

pub fn App.put_back(edit self, feature: Size) {
  claim if (old @queue).plan.extents[feature] is :full {
    @queue == old @queue and ProjectFile.save never called
  } else {
    @queue.plan == (old @queue).plan.with_put_back(feature)
  }

  name = copy @queue.plan.project.features[feature].full.name
  if @queue.plan.extents[feature] is :full {
    @notice = :refused("{name} is already in full.")
    return
  }

  @change_to(Queue.new(@queue.plan.with_put_back(feature)))
  @notice = :done("{name} is back in full. To undo that, press 1 and then u.")
}

// If the change is refused, the form stays open with the reason. It stays behind a question too.
pub fn App.submit_form(edit self, is_agreed: Bool = false) {
  claim if not is_agreed and old @form is some(:task(_)) {
    proposal.moves_no_work((old @queue).plan, @queue.plan, [])
  }

  claim if not is_agreed and old @form is some(:feature(typed)) {
    proposal.moves_no_work((old @queue).plan, @queue.plan, typed.full.tasks + typed.simpler.tasks)
  }

  form = @form else return
  Proposal { next, question } = Proposal.new(@queue.plan, form.change()) catch refusal {
    @notice = :refused(refusal.message)
    return
  }

  if not is_agreed and question is some(asked) {
    @question = :accept_form(asked)
    return
  }

  @selection.select_added(@queue.plan.project.listing, next.project.listing)
  @form = none
  @change_to(Queue.new(next))
}

pub fn App.write_plan(edit self, agreed: [u8] = []) {
  @plan_file.save(@queue.plan, agreed) catch e {
    match e {
      storage.Error(problem) => @notice = :refused("Not written: {problem.message}")
      storage.OtherPlan(other) => {
        @question = :replace_plan(other.contents)
        if not agreed.is_empty() { @notice = :refused("It has changed since you were asked.") }
      }
    }

    return
  }

  @notice = :done("The plan and its cuts are in {@plan_file.path.display()}")
}

// Does what the question was about.
pub fn App.go_ahead(edit self) {
  match @question.take() {
    some(:replace_plan(contents)) => @write_plan(agreed: contents)
    some(:accept_form(_)) => @submit_form(is_agreed: true)
    none => {}
  }
}

// Saves once more, since the last save may have failed, or been overwritten by something else.
pub fn App.finish(edit self) {
  claim (ProjectFile.save called) == old @has_changed

  if @has_changed { @save() }
}

pub fn App.save(edit self) {
  @save_problem = none
  @file.save(@queue.plan) catch e { @save_problem = e.message }
}

fn App.change_to(edit self, take next: Queue) {
  @queue = next
  @has_changed = true
  @save()
}
