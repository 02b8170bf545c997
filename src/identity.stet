// Tells which rows and lines are one device, and which of its fields an old copy disputes.
//
// Each answer needs the other. A save is compared with its file's updates pair by pair, while the
// updates that are still unseen hint at which pair an entry is in. So the pairing starts with every
// hint, and is made again as they're ruled out.
import ./decks { Decks }
import ./disputes
import ./equipment { Equipment }
import ./hints { Hints }
import ./listing { Entry, Files, Times }
import ./memory { Memory }
import ./old_copies { Ledger }
import ./pairing { Pair }
import ./renames { Renames }
import ./saves
import ./traces { Traces }

// Returns the pairs, and the ledger as these files leave it.
pub fn identify(
  memory: Memory,
  files: Files,
  times: Times,
  sheet: Equipment,
  network: Decks,
) -> (List<Pair>, Ledger) {
  evidence = Evidence { memory, files, times, sheet, network }
  if memory.ledger == Ledger {} { return (evidence.pair_up(Hints {}), Ledger {}) }

  // A seen update neither hints nor guards, so those are found first. The clashes come last, since
  // they're kept by pair, and the step before can still part one.
  strangers = evidence.strangers()
  trial = evidence.find_seen_updates(strangers)
  var (pairs, ledger) = evidence.drop_idle_hints(trial, strangers)
  disputes.find_clashes(edit ledger, pairs, files, sheet, network)
  for edit pair in pairs {
    if ledger.clashes.get(pair.name) is some(clash) { pair.disputed = clash.fields }
  }

  (pairs, ledger)
}

data Evidence {
  memory: read Memory,
  files: read Files,
  times: read Times,
  sheet: read Equipment,
  network: read Decks,
}

// Returns the rows and lines that have no agreed name. Only those can have a lead.
fn Evidence.strangers(self) -> List<Entry> {
  names = Set.of(@memory.agreed.map(was => was.name))
  @sheet.listing.entries.filter(row => not names.has(row.device.name))
    + @network.listing.entries.filter(line => not names.has(line.device.name))
}

fn Evidence.pair_up(self, given: Hints) -> List<Pair> {
  renamed = Renames.find(@memory, given, @sheet, @network)
  agreed = @memory.agreed.filter(was => not renamed.passed_on.has(was.name))
  var pairs = pairing.pair_up(agreed, @sheet.listing.entries, @network.listing.entries, renamed)
  if renamed.taken.is_empty() { return pairs }
  for edit pair in pairs {
    pair.taken_names = pair.names().filter(name => renamed.taken.has(name))
  }

  pairs
}

// The pairs that some hints give, and what's still unseen if those pairs are right.
data Trial { assumed: Hints, pairs: List<Pair>, ledger: Ledger, absences: Traces }

fn Evidence.try_out(self, take assumed: Hints) -> Trial {
  pairs = @pair_up(assumed)
  var ledger = copy @memory.ledger
  saves.forget_seen(edit ledger, pairs, @files, @times, @sheet, @network)
  absences = hints.absences(ledger, @memory, @sheet, @network)
  Trial { assumed, pairs, ledger, absences }
}

fn Trial.confirms_absences(self) -> Bool { @absences == @assumed.absences }

// An update is seen once a save keeps any of its changes. To give an old copy no credit, the first
// trial assumes that nothing has been seen.
fn Evidence.find_seen_updates(self, strangers: [Entry]) -> Trial {
  first = @try_out(Hints {
    leads: hints.all_leads(@memory.ledger, strangers),
    absences: hints.absences(@memory.ledger, @memory, @sheet, @network),
  })

  if first.confirms_absences() { return first }

  // A device can be renamed once its addition is seen, and under its new name it may keep a later
  // change. So the saves are judged again, from the start.
  @try_out(Hints { leads: first.assumed.leads, absences: first.absences })
}

// An old copy may have a device under a name that it has since lost. But such a name is free for
// another device once its update is seen, or if taking it for the old one makes no clash.
fn Evidence.drop_idle_hints(self, take trial: Trial, strangers: [Entry]) -> (List<Pair>, Ledger) {
  is_final = trial.assumed.leads.is_empty() and trial.confirms_absences()
  var Trial { pairs, ledger, absences, .. } = take trial
  if is_final { return (pairs, ledger) }

  pairs = @pair_up(Hints { leads: hints.all_leads(ledger, strangers), absences })
  disputes.find_clashes(edit ledger, pairs, @files, @sheet, @network)
  (@pair_up(Hints { leads: hints.clash_leads(ledger, strangers), absences }), ledger)
}
