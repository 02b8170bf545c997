// Which devices a `settle` command is for, and what it says of each.
import printf
import ./last_list { LastList }
import ./listing { Files }
import ./merge { Side }
import ./record { Settlement }
import ./review
import ./survey { Decision, Refusal, Survey }

pub data Request {
  kept: Side,
  names: Set<Text>?,  // in lower case, or none for every clash
  last_list: LastList,
}

// `asked_as` has every name that could have chosen the device.
pub data Verdict { name: Text, asked_as: List<Text>, outcome: Outcome }

pub type Outcome = settled(summary: Text, Settlement) | refused(Refusal)

// Returns the survey with the settlements decided, and a verdict on each device that was asked for.
// `found` is as `Survey.settled` needs it.
pub fn Request.decide(self, found: Survey, files: Files, now: Moment) -> (Survey, List<Verdict>) {
  // An edit is only overridden on a device that was chosen, whose clashes the last list showed.
  claim result.0.decisions.size == found.decisions.size
  claim every i in 0..found.decisions.size {
    each = found.decisions[i]
    clashes = review.clashes(found, each)
    is_chosen = @names is none
      or (@names is some(names) and any name in @names_of(found, each) { names.has(name) })
    is_shown = not clashes.is_empty() and every clash in clashes { @last_list.shows(clash) }
    result.0.decisions[i].pair == each.pair
      and ((is_chosen and is_shown) or survey.keeps_edits(result.0.decisions[i]))
  }

  wanted = found.decisions.map(each => @is_for(found, each) and @refusal(found, each) is none)
  (settled, refusals) = found.settled(wanted, @kept, files)
  (settled, @verdicts(found, settled, refusals, now))
}

fn Request.is_for(self, found: Survey, each: Decision) -> Bool {
  names = @names else return not review.clashes(found, each).is_empty()

  // A name that two devices have is answered once, for the one that clashes if either does.
  if not each.pair.taken_names.is_empty() and review.clashes(found, each).is_empty() {
    return false
  }

  @names_of(found, each).any(name => names.has(name))
}

fn Request.names_of(self, found: Survey, each: Decision) -> List<Text> {
  each.pair.names() + review.clashes(found, each).filter_map(clash => @last_list.name_for(clash))
}

fn Request.refusal(self, found: Survey, each: Decision) -> Refusal? {
  clashes = review.clashes(found, each)
  if clashes.is_empty() { return :no_clash }
  if clashes.all(clash => @last_list.shows(clash)) { none } else { :changed }
}

fn Request.verdicts(
  self,
  found: Survey,
  settled: Survey,
  refusals: [Refusal?],
  now: Moment,
) -> List<Verdict> {
  var verdicts = List<Verdict>()
  for at, each in found.decisions {
    if not @is_for(found, each) { continue }
    after = settled.decisions[at].after.on(@kept)
    name = (after else each.pair.versions().on(@kept.other()))?.name else each.pair.name
    outcome: Outcome = if (@refusal(found, each) else refusals[at]) is some(refusal) {
      :refused(refusal)
    } else {
      :settled(after?.summary() else "{name} removed", Settlement.of(each, @kept, found.decks, now))
    }

    verdicts.push(Verdict { name, asked_as: @names_of(found, each), outcome })
  }

  known = Set.of(verdicts.flat_map(verdict => verdict.asked_as))
  for name in (@names else Set()).difference(known) {
    verdicts.push(Verdict { name, asked_as: [name], outcome: :refused(:no_clash) })
  }

  verdicts.sorted_by(verdict => verdict.name[..])
}

// Stops asking for devices that have been settled.
pub fn Request.leave_out(edit self, settled: [Verdict]) {
  done = Set.of(settled.flat_map(verdict => verdict.asked_as))
  if edit @names is some(names) { names.retain(name => not done.has(name)) }
}

pub fn Verdict.settlement(self) -> Settlement? {
  if @outcome is :settled(_, settlement) { settlement } else { none }
}

fn Verdict.line(self) -> Text {
  match @outcome {
    :settled(summary, _) => "Settled: {summary}"
    :refused(refusal) => "Not settled: {printf.replace_control_chars(@name)}, as {refusal.reason}"
  }
}

// What's printed above the review list.
pub fn text(verdicts: [Verdict]) -> Text {
  if verdicts.is_empty() { return "" }
  lines = verdicts.sorted_by(verdict => verdict.name[..]).map(verdict => verdict.line())
  "{lines.join("\n")}\n\n"
}
