// The stored data, and the rules that every change to it has to pass.
import server/saved_state { Tx }
import server/store
import ./fact { Fact }

pub const staff_role = 1

pub type State { pub facts: store.Table<Text, Fact> = store.Table() }
pub State is store.Tables

pub const database = saved_state.Database<State>.new()

// Deletes a removed member's rows. The library calls it as that member.
pub fn State.remove_member(edit self, edit _tx: Tx, _member_id: Str) {
  State { facts: _ } = self  // A new table won't compile until it's listed here.
}

pub State is saved_state.Stored {
  keeps_members = true

  fn rules(before: State, after: State, edit tx: Tx) {
    State { facts } = after  // A new table won't compile until it's listed here.

    only_staff = facts.all_changes(before.facts, (_, _, _) => tx.role >= staff_role)
    tx.guard_rule("only staff define facts", only_staff)

    facts_only_grow = facts.all_changes(before.facts, (_, old_fact, new_fact) => {
      earlier = old_fact else return true
      new_fact is some(revised) and earlier.may_become(revised)
    })

    tx.guard_rule("a fact keeps its kind and its options", facts_only_grow)
  }
}
