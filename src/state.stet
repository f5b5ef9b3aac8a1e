// The stored data, and the rules that every change to it has to follow.
import server/http { SignedIn }
import server/saved_state { Tx }
import server/store
import ./forms { Forms }

// What a member accepts can reveal a disability, so that table is private to this module.
pub type State {
  accepted_forms: store.Table<Text, Forms> = store.Table(),  // by member
}

pub State is store.Tables

pub const database = saved_state.Database<State>.new()

pub State is saved_state.Stored {
  keeps_members = true

  fn rules(before: State, after: State, edit tx: Tx) {
    State { accepted_forms } = after  // A new table won't compile until it's listed here.

    only_own_forms =
      accepted_forms.all_changes(before.accepted_forms, (member, _, _) => member == tx.user_id)
    kept_own_forms = tx.keeps_rule("only a member can change what they accept", only_own_forms)
    proved require kept_own_forms
  }
}

// Until a member says otherwise they accept only text, so nothing is wrongly called available.
fn State.forms_of(self, member: Str) -> Forms { @accepted_forms.get(member) else [] }

pub fn State.own_forms(self, caller: SignedIn<Text>) -> Forms { @forms_of(caller.id) }

pub fn State.set_forms(edit self, tx: Tx, accepted: Forms) {
  @accepted_forms.put(tx.user_id, forms.normalized(accepted))
}

// Deletes what was private to a removed member. The library calls it as that member.
pub fn State.remove_member(edit self, edit tx: Tx, _member_id: Str) {
  State { accepted_forms: _ } = self  // A new table won't compile until it's listed here.
  @accepted_forms.remove(tx.user_id)
}
