import ./samples { feature, task, two_weeks }

fn needed_names(project: Project, extents: [Extent]) -> Text {
  var names = List<Text>()
  for at, is_needed in needed_tasks(project, extents) {
    if is_needed { names.push(project.tasks[at].name) }
  }

  names.sorted().join(" ")
}

test "a shared task stays until the last feature that needs it has gone" {
  shop = Project.new(samples.shop())
  expect needed_names(shop, [:full, :full, :full, :full]) == "Basket Colors Login Pins Sockets"
  expect needed_names(shop, [:full, :dropped, :dropped, :dropped]) == "Basket Login"
  expect needed_names(shop, [:dropped, :full, :dropped, :dropped]) == "Login Sockets"
  expect needed_names(shop, [:dropped, :dropped, :dropped, :dropped]) == ""
}

test "a simpler version's tasks take the place of the feature's own" {
  shop = Project.new(samples.shop())
  expect needed_names(shop, [:dropped, :simpler, :dropped, :dropped]) == "Mailto"
}

test "a dropped feature's task stays if a remaining one comes after it, however far back" {
  tasks = [task("c", "Ana", 1, ["b"]), task("b", "Ana", 1, ["a"]), task("a", "Ana", 1)]
  project = Project.new(two_weeks([feature("A", 1, ["a"]), feature("C", 1, ["c"])], tasks))
  expect needed_names(project, [:dropped, :full]) == "a b c"
  expect needed_names(project, [:full, :dropped]) == "a"
}

test "work for the whole project is never dropped, and keeps no feature's work" {
  tasks = [task("a", "Ana", 1), task("b", "Ana", 1), task("report", "Ana", 1, ["a"])]
  project = Project.new(two_weeks([feature("A", 1, ["a", "b"])], tasks))
  expect needed_names(project, [:dropped]) == "report"
}

test "a task that no feature lists goes with the features that come after it" {
  tasks = [
    task("setup", "Ana", 1),
    task("a", "Ana", 1, ["setup"]),
    task("demo", "Ana", 1, ["setup"]),
  ]
  project = Project.new(two_weeks([feature("A", 1, ["a"])], tasks))
  expect needed_names(project, [:full]) == "a demo setup"
  expect needed_names(project, [:dropped]) == "demo"
}
