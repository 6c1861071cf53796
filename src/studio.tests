// A small studio for scenes to start from, and the helpers that their files share. Its dancers go
// up in age through the alphabet.
import calls { Edit, ExportCall, Seen }
import test_tabs { BrowserTab, css }
import time { Date }
import server/scenarios { TestClient, wait }
import ../share/awards { Marks, Total }
import ../share/divisions { Division, place }
import ../share/lengths { Length }
import ../share/timetable { Settings }
import ./account { director }
import ./breaks
import ./cast_requests { Lineup, Proposal }
import ./contest
import ./dancers
import ./dancers { ListedDancer }
import ./entries { Entry }
import ./moves
import ./pasted_roster
import ./people { account_id, invited }
import ./replacements { Preview }
import ./results { Verdict }
import ./roles { Role }
import ./routines { Details }
import ./running_order
import ./scoring { Card }
import ./state { Cast }

// ## Where a scene starts

// On the contest date, Ava is 6, Bea 7, Cal 8, Dee 9, Eli 10, Fay 11, Gus 12, Hal 13, Ivy 14 and
// Jun 15.
const class_list = """
  Ava, 2020-06-01
  Bea, 2019-06-01
  Cal, 2018-06-01
  Dee, 2017-06-01
  Eli, 2016-06-01
  Fay, 2015-06-01
  Gus, 2014-06-01
  Hal, 2013-06-01
  Ivy, 2012-06-01
  Jun, 2011-06-01
  """

// Sets up a contest for tomorrow, and returns the director.
pub fn set_up_contest() -> TestClient {
  office = director()
  office.send(Server.contest.create(showcase_on("2027-03-02")))
  office
}

// Sets up tomorrow's contest and the roster. Returns the director, and a teacher called Ann.
pub fn open_studio() -> (TestClient, TestClient) {
  office = set_up_contest()
  _ = office.send(Server.pasted_roster.add(class_list))
  (office, teacher("Ann"))
}

pub fn wait_for_the_day() { wait(15h) }

// Ann and Bo are teachers, and Jo and Kit are judges. `ids` has the routines that the scene began
// with, by title.
pub data Scene {
  office: TestClient,
  ann: TestClient,
  bo: TestClient,
  jo: TestClient,
  kit: TestClient,
  ids: Map<Text, Text> = Map(),
}

pub fn Scene.id(self, title: Str) -> Text {
  @ids.get(title) else panic("{title} isn't in this scene")
}

// Each scene below is named for what has been entered, and for how far the contest has got.
pub fn no_routines_the_day_before() -> Scene {
  (office, ann) = open_studio()
  Scene { office, ann, bo: teacher("Bo"), jo: judge("Jo"), kit: judge("Kit") }
}

// These are rivals in Junior Solo, and each has its own teacher.
pub fn two_solos_on_the_day() -> Scene {
  var scene = no_routines_the_day_before()
  scene.ids["Firefly"] = enter(scene.ann, "Firefly", "Dee")
  scene.ids["Comet"] = enter(scene.bo, "Comet", "Eli")
  wait_for_the_day()
  scene
}

// Pair has to wait for its dancers to change.
fn firefly_comet_and_pair() -> Scene {
  var scene = no_routines_the_day_before()
  scene.ids["Firefly"] = enter(scene.ann, "Firefly", "Dee", length: "2:00")
  scene.ids["Comet"] = enter(scene.ann, "Comet", "Eli", length: "2:30")
  scene.ids["Pair"] = enter(scene.ann, "Pair", "Dee Eli")
  scene
}

// All four are Ann's.
pub fn four_routines_on_the_day() -> Scene {
  var scene = firefly_comet_and_pair()
  scene.ids["Storm"] = enter(scene.ann, "Storm", "Jun")
  wait_for_the_day()
  scene
}

// Dee and Eli are each in both teachers' routines.
pub fn five_routines_the_day_before() -> Scene {
  var scene = firefly_comet_and_pair()
  scene.ids["Storm"] = enter(scene.bo, "Storm", "Jun")
  scene.ids["Trio"] = enter(scene.bo, "Trio", "Cal Dee Eli")
  scene
}

// What `casts_for` gives for those five.
pub const as_entered = "Dee, Eli, Dee Eli, Jun, Cal Dee Eli"

pub fn one_solo_after_publishing() -> Scene {
  var scene = no_routines_the_day_before()
  scene.ids["Firefly"] = enter(scene.ann, "Firefly", "Dee")
  wait_for_the_day()
  give_score(scene.jo, scene.id("Firefly"), 80, "Lovely arms.")
  scene.office.send(publishing(scene.office))
  scene
}

// ## People and the contest

pub fn teacher(name: Str) -> TestClient { invited(name, :teacher).0 }
pub fn judge(name: Str) -> TestClient { invited(name, :judge).0 }

pub fn give_role(office: TestClient, name: Str, role: Role) {
  office.send(Server.people.set_role(account_id(office, name), role))
}

pub fn day(text: Str) -> Date { Date.parse(text) else panic("{text} isn't a date") }

pub fn showcase_on(date: Str, time_zone: Str = "UTC") -> contest.Details {
  contest.Details { name: "Spring Showcase", date: day(date), time_zone: Text(time_zone) }
}

// ## The roster

pub fn born(name: Str, birth_date: Str) -> dancers.Details {
  dancers.Details { name, birth_date: day(birth_date) }
}

pub fn find_dancer(viewer: TestClient, name: Str) -> ListedDancer {
  roster = viewer.send(Server.dancers.list())
  roster.first_where(listed => listed.dancer.name == name) else panic("{name} isn't listed")
}

pub fn dancer_id(viewer: TestClient, name: Str) -> Text { find_dancer(viewer, name).dancer.id }

// The call that `viewer`'s page would make now, to take a dancer off the roster.
pub fn removing(viewer: TestClient, name: Str) -> ExportCall<()> {
  Server.dancers.remove(Seen.of(find_dancer(viewer, name).dancer))
}

pub fn correct_birth_date(office: TestClient, name: Str, date: Str) {
  found = find_dancer(office, name)
  saved = found.details else panic("the director sees birth dates")
  _ = office.send(Server.dancers.update(found.dancer.id, Edit.of(saved, born(name, date))))
}

// Each of these looks like one space on a page.
pub table Gap | text: Str {
  space       | " "
  two_spaces  | "  "
  tab         | "\t"
  no_break    | "\u{a0}"
  zero_width  | "\u{200b} "
}

pub table Apostrophe | text: Str {
  straight           | "\u{27}"
  left_quote         | "\u{2018}"
  right_quote        | "\u{2019}"
  okina              | "\u{2bb}"
  modifier           | "\u{2bc}"
  grave              | "\u{60}"
  acute              | "\u{b4}"
}

// ## Routines and casts

// Returns the cast that has these names, as in "Dee Eli", and the division that a page would show.
pub fn cast_of(viewer: TestClient, names: Str) -> (Cast, Division) {
  chosen = names.words().list().map(name => copy find_dancer(viewer, name).dancer)
  placement = place(chosen.map(dancer => dancer.age)) else panic("name a dancer")
  (Cast.of(chosen.map(dancer => dancer.id)) else panic("name each once"), placement.division)
}

// What a page sends for a cast. With no id, it's for a new routine.
pub fn proposed(cast: Cast, division: Division, routine_id: Text? = none) -> Seen<Proposal> {
  Seen.of(Proposal { routine_id, cast, division })
}

fn length_of(text: Str) -> Length { Length.read(text) else panic("not a length") }

// Returns the new routine's id.
pub fn enter(owner: TestClient, title: Str, names: Str, length: Str = "3:00") -> Text {
  (cast, division) = cast_of(owner, names)
  details = Details { title, style: :jazz, length: length_of(length) }
  owner.send(Server.routines.enter(proposed(cast, division), details))
}

pub const entries_closed = "Entries have closed, because scoring has begun. Ask the director."

pub fn entry_of(viewer: TestClient, id: Str) -> Entry {
  viewer.send(Server.entries.list()).first_where(entry => entry.id == id) else panic("not listed")
}

pub fn seen_by(viewer: TestClient, id: Str) -> Seen<Lineup> {
  Seen.of(viewer.send(Server.entries.one(id)).lineup)
}

// The call that `viewer`'s page would make now, to give a routine this cast.
pub fn recast(viewer: TestClient, id: Str, names: Str) -> ExportCall<()> {
  (cast, division) = cast_of(viewer, names)
  Server.routines.change_cast(seen_by(viewer, id), proposed(cast, division, routine_id: id))
}

// The call that `viewer`'s page would make now, to give a routine this length.
pub fn resizing(viewer: TestClient, id: Str, length: Str) -> ExportCall<Details> {
  entry = entry_of(viewer, id)
  was = Details { title: entry.title, style: entry.style, length: entry.length }
  Server.routines.update(id, Edit.of(was, Details { ..was, length: length_of(length) }))
}

pub fn previewed(office: TestClient, absent: Str, stand_in: Str) -> Preview {
  office.send(Server.replacements.preview(dancer_id(office, absent), dancer_id(office, stand_in)))
}

// The call that the director's page would make now, to replace a dancer.
pub fn replacing(office: TestClient, absent: Str, stand_in: Str) -> ExportCall<()> {
  Server.replacements.save(Seen.of(previewed(office, absent, stand_in).replacement))
}

pub fn names_in(viewer: TestClient, id: Str) -> Text {
  entry_of(viewer, id).cast.map(performer => performer.name).join(" ")
}

// Each routine's cast in running order, as in "Dee, Dee Eli".
pub fn casts_for(viewer: TestClient) -> Text {
  program = viewer.send(Server.entries.list())
  program.map(entry => entry.cast.map(performer => performer.name).join(" ")).join(", ")
}

pub fn unseen_by(owner: TestClient) -> List<Text> {
  owner.send(Server.moves.unseen()).map(it => "{it.title}: {it.from.label()} to {it.to.label()}")
}

// ## The timetable

// Gives "10:03:30", or "24:00:30" on the next day.
pub fn exact_time(seconds: Int) -> Text {
  "{seconds / 3600}:{(seconds / 60 % 60).zero_pad(2)}:{(seconds % 60).zero_pad(2)}"
}

// Each item's title and exact time, and then the show's end.
pub fn times_for(viewer: TestClient) -> Text {
  rows = viewer.send(Server.running_order.current()).rows
  var lines = rows.map(row => match row.billing {
    :routine(entry) => "{entry.title} {exact_time(row.slot.begins)}"
    :pause(pause) => "{pause.details.title} {exact_time(row.slot.begins)}"
  })

  if rows.last() is some(last) { lines.push("end {exact_time(last.slot.ends())}") }
  lines.join(", ")
}

// The call that `viewer`'s page would make now, to save these settings.
pub fn timing(viewer: TestClient, settings: Settings) -> ExportCall<Settings> {
  saved = viewer.send(Server.running_order.current()).settings
  Server.running_order.set_timing(Edit.of(saved, settings))
}

pub fn snack() -> breaks.Details { breaks.Details { title: "Snack", minutes: 10 } }

// ## Scores

// A judge's card whose marks add up to `total`.
pub fn card(total: Total, comment: Str = "") -> Card {
  (technique, performance) = (min(total, 40), (total - 40).clamp(0, 30))
  choreography = total - technique - performance
  Card { marks: Marks { technique, performance, choreography }, comment }
}

pub fn give_score(panel: TestClient, id: Str, total: Total, comment: Str = "") {
  panel.send(Server.scoring.score(seen_by(panel, id), card(total, comment)))
}

// The call that the director's page would make now, to clear a routine's score.
pub fn clearing(office: TestClient, id: Str) -> ExportCall<()> {
  given = office.send(Server.entries.one(id)).to_clear else panic("there's no score to clear")
  Server.scoring.clear(Seen.of(given))
}

// The call that the director's page would make now, to publish the results.
pub fn publishing(office: TestClient) -> ExportCall<()> {
  Server.results.publish(Seen.of(office.send(Server.results.of()).to_publish else List<Verdict>()))
}

// ## On the page

// The cells of a table's body, in reading order.
pub fn cells(tab: BrowserTab) -> List<Text> {
  tab.texts(css("tbody tr > *")).filter(text => not text.is_blank())
}

pub fn add_to_cast(tab: BrowserTab, names: Str) {
  for name in names.words() {
    tab.type("Cast", name)
    tab.click(css("[role=option]", showing: name))
  }
}

pub fn choose_stand_in(tab: BrowserTab, stand_in: Str) {
  tab.type("Stand-in", stand_in)
  tab.click(css("[role=option]", showing: stand_in))
}

// Opens Replace for a dancer, and chooses the stand-in.
pub fn choosing(office: TestClient, absent: Str, stand_in: Str) -> BrowserTab {
  tab = office.open_tab("/dancers")
  tab.click("Replace {absent}")
  choose_stand_in(tab, stand_in)
  tab
}

pub fn mark(tab: BrowserTab, technique: Int, performance: Int, choreography: Int) {
  tab.type("Technique", "{technique}")
  tab.type("Performance", "{performance}")
  tab.type("Choreography", "{choreography}")
}

// A division's titles, winners and bands, from top to bottom.
pub fn standings(tab: BrowserTab, division: Str) -> Text {
  tab.texts(css("[aria-label='{division}'] .placing :is(a, .winner, .band, .muted)")).join(", ")
}
