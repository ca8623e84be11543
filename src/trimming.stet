// Removes the journal's changes that no edition needs, and keeps it within its share of the memory.
import server/rules
import ./budget
import ./passes { all_scopes }
import ./state { database }

// Until it's saved, removing a batch takes several times the memory that it frees.
const trim_size = 2000

pub fn trim_journal() {
  while not database.state().spent_batches(1).is_empty() {
    database.change(rules.no_caller(), (state, _) => state.trim_journal(trim_size))
  }
}

// Cuts an overgrown journal back to what the newest editions need.
pub fn cut_if_overgrown() {
  if not budget.is_journal_overgrown(database.state()) { return }
  give_up_older_editions()
  trim_journal()
}

fn give_up_older_editions() {
  for scope in all_scopes() {
    database.change(rules.no_caller(), (state, _) => state.give_up_older_editions(scope))
  }
}
