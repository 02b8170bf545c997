// A ship whose files are in memory, for tests of the rules.
import ./last_list { LastList }
import ./listing { Files }
import ./memory { Memory }
import ./merge { Side }
import ./plan { Plan }
import ./request { Request, Verdict }
import ./review { Item }
import ./survey { Survey }

pub const sheet = "equipment.csv"
pub const bridge = "decks/bridge.hosts"
pub const hold = "decks/hold.hosts"

pub data Ship { files: Files = Map(), memory: Memory = Memory {} }

// Returns a ship whose two sides agree.
pub fn Ship.sample() -> Ship {
  var ship = Ship {}
  ship.write(sheet, """
    name,address,deck,maker
    radar,10.0.0.1,bridge,Furuno
    gyro,10.0.0.2,bridge,Sperry
    pump,10.0.0.3,hold,Desmi

    """)
  ship.write(bridge, "# Bridge\n10.0.0.1 radar x-band # May\n10.0.0.2 gyro\n")
  ship.write(hold, "# Hold\n10.0.0.3 pump\n")
  ship.expect_no_change()
  ship
}

pub fn Ship.write(edit self, path: Str, text: Str) { @files[path] = text.bytes }
pub fn Ship.text(self, path: Str) -> Text { @files[path].utf8_lossy() }
pub fn Ship.append(edit self, path: Str, line: Str) { @write(path, "{@text(path)}{line}\n") }

pub fn Ship.replace(edit self, path: Str, was: Str, now: Str) {
  expect @text(path).contains(was)
  @write(path, @text(path).replace(was, now))
}

// Makes one pass and returns its log.
pub fn Ship.pass(edit self) -> List<Text> {
  @carry_out(Plan.of(Survey.of(@memory, @files), @files))
}

pub fn Ship.carry_out(edit self, plan: Plan) -> List<Text> {
  for path, bytes in plan.writes { @files[path] = bytes }
  @memory = plan.memory
  plan.log
}

// This also checks that a second pass would do nothing.
pub fn Ship.sync(edit self) -> List<Text> {
  log = @pass()
  expect Plan.of(Survey.of(@memory, @files), @files)
    == Plan { writes: Map(), memory: @memory, log: [] }
  log
}

pub fn Ship.expect_no_change(edit self) {
  before = copy @files
  expect @sync() == [] and @files == before
}

// Someone reloads each file and saves it with a comment, which is then taken out again.
pub fn Ship.see_updates(edit self) {
  before = copy @files
  for path, _ in before { @append(path, "# Seen") }
  @expect_no_change()
  @files = before
}

pub fn Ship.synced(take self) -> Ship {
  _ = @sync()
  self
}

pub fn Ship.items(self) -> List<Item> { review.items(Survey.of(@memory, @files)) }
pub fn Ship.review(self) -> Text { review.text(@items()) }
pub fn Ship.is_in_order(self) -> Bool { @review() == "Nothing to review.\n" }

// This is just before 2027-01-09T14:05:01Z.
const settling_time = Moment.from_ms(1_799_503_500_999)

// Settles the clashes of these names, or all of them. `seen` is the review list that the user went
// by, if that isn't the present one.
pub fn Ship.settle(
  edit self,
  kept: Side,
  names: List<Text>? = none,
  seen: Str? = none,
) -> List<Verdict> {
  last_list = LastList.parse(seen else @review())
  asked = Request { kept, names: names.map(all => Set.of(all)), last_list }
  (settled, verdicts) = asked.decide(Survey.of(@memory, @files), @files, settling_time)
  _ = @carry_out(Plan.of(settled, @files))
  verdicts
}
