// The catalog: all that the service knows about its files, apart from their bytes.
import uuid { Uuid }
import server/private_rows { Private }
import server/saved_state { Tx }
import server/store

pub type FileName = Text where 1 <= it.size <= 255

// What only a file's owner may see.
pub data Listing { name: FileName, uploaded_at: Moment }

pub type State {
  pub listings: store.Table<(Text, Uuid), Private<Listing>> = store.Table(),  // by owner and file
}

pub State is store.Tables

pub const database = saved_state.Database<State>.new()

// Deletes a removed member's files. The library calls it as that member.
pub fn State.remove_member(edit self, edit tx: Tx, _member_id: Str) {
  State { listings: _ } = self  // A new table won't compile until it's listed here.
  _ = @listings.remove_range(:under(tx.user_id))
}

pub State is saved_state.Stored {
  keeps_members = true

  fn rules(before: State, after: State, edit tx: Tx) {
    State { listings } = after  // A new table won't compile until it's listed here.

    only_own = listings.all_changes(before.listings, ((owner, _), _, _) => owner == tx.user_id)
    tx.guard_rule("a member can change only their own files", only_own)

    true_owner = listings.all_new_values(before.listings, row => row.owner, id => id == tx.user_id)
    tx.guard_rule("a file belongs to the member who uploaded it", true_owner)
  }
}
