// Runs the view with no terminal, for the tests in this folder. A test that uses these has to
// provide a fake disk.
import io
import extra/term_ui as ui
import ../app { App }
import ../deciding { Decision }
import ../listing { Listing }
import ../plan { Plan }
import ../sample_plans { plan_for }
import ../samples
import ../storage { ProjectFile }
import ../view

pub const up = "\x1b[A"
pub const down = "\x1b[B"

// Ctrl-U, which clears a field.
pub const clear = "\x15"

pub const doubt = "A shorter schedule may exist"

// It saves the project in p.json, and writes the plan to plan.txt.
pub fn app_with(take current: Plan) -> App {
  App.new(current, ProjectFile.open("p.json").0, "plan.txt")
}

pub fn app_for(take listed: Listing, decisions: [Decision] = []) -> App {
  app_with(plan_for(listed, decisions))
}

pub fn reopened() -> App {
  app_with(ProjectFile.open("p.json").1 else panic("it was saved"))
}

pub fn open_saved(contents: [u8]) -> Plan {
  io.save("saved.json", contents)
  ProjectFile.open("saved.json").1 else panic("the file is there")
}

const example: [u8] = embed "../../examples/campus-market.json"

pub fn campus_market() -> Listing { open_saved(example).project.listing }

pub fn render(edit session: ui.Session, edit state: App) -> Text {
  session.render((edit provider) => with ui.View = edit provider { view.show(edit state) }).text()
}

fn draw(edit state: App, keys: Str, rows: Size) -> Text {
  var session = ui.Session.new((80, rows))
  session.send_keys(keys, uses_alt: false)
  render(edit session, edit state)
}

// Types the keys, and returns the text on the screen with single spaces between its words.
pub fn press(edit state: App, keys: Str, rows: Size = 24) -> Text {
  draw(edit state, keys, rows).lines().map(line => line.words().list().join(" ")).join("\n")
}

// The screen after these keys, in a new run on the shop.
pub fn shop_screen(keys: Str) -> Text {
  var state = app_for(samples.shop())
  press(edit state, keys)
}

// Types the keys, and returns the inside of the dialog without the page that's around it.
pub fn dialog_after(edit state: App, keys: Str, rows: Size = 24) -> Text {
  lines = draw(edit state, keys, rows)
    .lines()
    .map(line => line.pad_end(80).char_list()[7..72].map(char => "{char}").join(""))
  lines.map(line => "{line.trim()}").join("\n")
}

// The rows of the Cut page's list of features to put back.
pub fn named_to_put_back(screen: Str) -> List<Text> {
  (_, some(below)) = screen.cut_text("Would still fit") else return []
  rows = below.lines().filter_map(line => line.split_text("│").get(1).map(row => "{row.trim()}"))
  rows.filter(row => not row.is_empty())
}

// The keys that list an absence on all five weekdays, from any page.
pub fn add_absence(who: Str, first: Str, last: Str = "") -> Text { "5a{who}\t{first}\t{last}\r" }

pub const ben_on_mondays_and_fridays = "5aBen\t2027-01-11\t2027-01-31\t{down} {down} {down} \r"

// The keys that put a feature back, and return to the Cut page.
pub fn put_back(state: App, name: Str) -> Text {
  features = state.queue.plan.project.listing.features
  at = features.find_where(each => each.name == name) else panic("it's listed")
  "4{up.repeat(features.size)}{down.repeat(at)}b1"
}

// The rows of one of the written plan's sections, with single spaces between their words.
pub fn written_under(title: Str) -> List<Text> {
  text = io.read_text("plan.txt")
  (_, some(below)) = text.cut_text("\n{title}\n") else return []
  below.cut_text("\n\n").0.lines()[1..].map(line => line.words().list().join(" "))
}
