// The center's account. Whoever starts the server chooses it, which is how a stolen one is taken
// back.
import error
import settings
import server/members
import server/rules
import ./state { center_role, database }

// Makes the account that CENTER_NAME names if it's new, and ends the center's others. Call it
// before any request is served, and don't serve if it fails.
pub fn set_up_account() {
  members.add_admin_from_env("CENTER_NAME", "CENTER_PASSWORD", database, role: center_role)
  name = settings.text("CENTER_NAME") else return
  if database.members().by_name(name) is none { add_again(name) }

  if database.members().by_name(name) is some(center) and center.role >= center_role {
    end_all_but(center.id)
  } else {
    Log.line("WARNING: CENTER_NAME names no center account, so none has been ended")
  }
}

// The library never uses a name twice, so it doesn't add one whose account has been ended.
fn add_again(name: Str) {
  password = settings.secret("CENTER_PASSWORD") else return
  {
    hash = members.hash_password(password.expose(), database)
    database.change(rules.no_caller(), (_, tx) => {
      added = members.add_account(edit tx, name, hash, database)
      members.set_role(edit tx, added.id, center_role, members.allowed_by_app(), database)
    })
  } catch error.Error { status: 400, .. } {
    Log.line("WARNING: CENTER_NAME or CENTER_PASSWORD can't be used for a new account")
  }
}

fn end_all_but(kept_id: Str) {
  others = database.members()
    .list().items
    .filter(member => member.role >= center_role and member.id != kept_id)
  if others.is_empty() { return }

  database.change(rules.no_caller(), (_, tx) => {
    for other in others {
      members.remove_account(edit tx, other.id, members.allowed_by_app(), database)
    }
  })
}
