// The stored data, and the rules that every change to it has to follow.
import server/http { SignedIn }
import server/saved_state { Tx }
import server/store
import ./forms { Forms }
import ./posts { Number, Post }

pub type Title = Text
  where it.char_count() <= 200 and not it.is_blank(), "must have 1 to 200 characters"

pub data Thread { title: Title }

// What a member accepts can reveal a disability, so that table is private to this module.
pub type State {
  pub readonly threads: store.Table<Text, Thread> = store.Table(),
  pub readonly posts: store.Table<(Text, Int), Post> = store.Table(),  // by thread and number
  accepted_forms: store.Table<Text, Forms> = store.Table(),            // by member
}

pub State is store.Tables

pub const database = saved_state.Database<State>.new()

pub State is saved_state.Stored {
  keeps_members = true

  fn rules(before: State, after: State, edit tx: Tx) {
    // A new table won't compile until it's listed here.
    State { threads: _, posts: _, accepted_forms } = after

    only_own_forms =
      accepted_forms.all_changes(before.accepted_forms, (member, _, _) => member == tx.user_id)
    kept_own_forms = tx.keeps_rule("only a member can change what they accept", only_own_forms)
    proved require kept_own_forms
  }
}

// ## Members

// Until a member says otherwise they accept only text, so nothing is wrongly called available.
fn State.forms_of(self, member: Str) -> Forms { @accepted_forms.get(member) else [] }

pub fn State.own_forms(self, caller: SignedIn<Text>) -> Forms { @forms_of(caller.id) }

pub fn State.set_forms(edit self, tx: Tx, accepted: Forms) {
  @accepted_forms.put(tx.user_id, forms.normalized(accepted))
}

// Deletes what was private to a removed member. The library calls it as that member.
pub fn State.remove_member(edit self, edit tx: Tx, _member_id: Str) {
  // A new table won't compile until it's listed here. What they wrote stays, for its readers.
  State { threads: _, posts: _, accepted_forms: _ } = self
  @accepted_forms.remove(tx.user_id)
}

// ## Posts

pub fn State.add_thread(edit self, id: Str, title: Title) { @threads.insert(id, Thread { title }) }

// Posts are never removed, so a thread's numbers have no holes.
pub fn State.add_post(edit self, thread: Str, take post: Post) -> Number {
  number = @posts.count_under(thread) + 1
  @posts.insert((thread, number), post)
  number
}
