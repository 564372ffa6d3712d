// What the server saves, and the rules that it follows. Rows are held in memory, and each change is
// synced to a log on disk before the reply is sent.
import unicode
import server/members
import server/saved_state
import server/store
import ../share/model { ModelDetails, ModelId }
import ./roles { Role }

pub type UserName = Text
  where not it.is_blank() and it.char_count() <= 100, "Enter a name of up to 100 characters."

// `revision` goes up with each change, so that a decision from an old screen can be refused.
pub data Model { id: ModelId, details: ModelDetails, is_supported: Bool = true, revision: Int = 1 }

pub data ModelIndexes { name: store.Index<Text> }

pub ModelIndexes is store.Indexes<ModelId, Model> {
  fn add_keys(edit self, _id: ModelId, model: Model) { @name.add_unique(name_key(model.details)) }
}

pub fn name_key(details: ModelDetails) -> Text { unicode.name_key(details.full_name()) }

// The whole team may read all of these rows.
pub type State {
  // By user id. Show these to others, and not email addresses.
  pub names: store.Table<Text, UserName> = store.Table(),
  pub models: store.Table<ModelId, Model, store.InMemory, ModelIndexes> = store.Table(),
  pub last_model_id: Int = 0,
}

pub State is store.Tables

pub const database = saved_state.Database<State>.new()

// Users sign in with an email address that they've shown is theirs. Their session is in a cookie.
pub const store_options: saved_state.Options = saved_state.Options {
  members: members.Options {
    token_transport: :cookie,
    names: :confirmed_emails,
    top_role: Role.admin.rank(),  // So that an admin who leaves can be removed by another.
  },
}

pub State is saved_state.Stored {
  keeps_members = true
  keeps_jobs = true
  staff_role = Role.lead.rank()  // The lowest rank for an export that takes `Staff`.

  // This runs after every change, whichever mutation made it. If a rule is broken, nothing is
  // saved.
  fn rules(before: State, after: State, edit tx: saved_state.Tx) {
    State { names, models, last_model_id: _ } = after
    is_lead = tx.role >= Role.lead.rank()

    only_own_name = names.all_changes(before.names, (member_id, _, _) => member_id == tx.user_id)
    tx.guard_rule("only a lead can set someone else's name", only_own_name or is_lead)

    same_support = models.all_changes(before.models, (_, old_model, new_model) => {
      new_model?.is_supported == (old_model?.is_supported else true)
    })

    kept_support =
      tx.keeps_rule("only a lead says which models are supported", same_support or is_lead)
    proved require kept_support
  }
}
