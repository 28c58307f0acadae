// The center's account. Whoever starts the server chooses it, which is how a stolen one is taken
// back.
import error
import settings
import server/members { Member, Members }
import server/rules
import server/saved_state { Tx }
import ./state { center_role, database }

// Makes the account that CENTER_NAME names if it's new, and ends the center's others. Call it
// before any request is served, and don't serve if it fails.
pub fn set_up_account() {
  // The library never uses a name twice, so it only makes the first account.
  if database.members().list(limit: 1).items.is_empty() {
    return members.add_admin_from_env("CENTER_NAME", "CENTER_PASSWORD", database, role: center_role)
  }

  name = settings.text("CENTER_NAME") else return

  // A name that has an @ is never confirmed as an address, and only a start can give one out.
  named = database.members().any_by_name(name) else return replace_center(name)
  if named.role < center_role { return warn("CENTER_NAME is a carrier's name") }
  if other_centers(database.members(), named.id).is_empty() { return }
  database.change(rules.no_caller(), (_, tx) => end_other_centers(edit tx, named.id))
}

// It's one change, so that a crash can't leave both the new account and the old.
fn replace_center(name: Str) {
  password = settings.secret("CENTER_PASSWORD") else return warn("CENTER_PASSWORD isn't set")
  {
    hash = members.hash_password(password.expose(), database)
    database.change(rules.no_caller(), (_, tx) => {
      added = members.add_account(edit tx, name, hash, database)
      members.set_role(edit tx, added.id, center_role, members.allowed_by_app(), database)
      end_other_centers(edit tx, added.id)
    })
  } catch error.Error(refusal) {
    if refusal.status != 400 { fail refusal }
    warn("{refusal}")
  }
}

fn other_centers(all: Members, kept_id: Str) -> List<Member> {
  all.list().items.filter(member => member.role >= center_role and member.id != kept_id)
}

fn end_other_centers(edit tx: Tx, kept_id: Str) {
  for other in other_centers(tx.members, kept_id) {
    members.remove_account(edit tx, other.id, members.allowed_by_app(), database)
  }
}

fn warn(why: LogLine) {
  Log.line("WARNING: no center account has been made or ended: {why}")
}
