// Admins are only added and removed by the settings, so a stolen session can do neither.
import settings
import server/members
import server/rules
import server/saved_state { Tx }
import ./access { Role }
import ./state { database }

// Call this before serving. It adds first, so that one start can replace the only admin.
pub fn apply_settings() {
  members.add_admin_from_env("ADMIN_NAME", "ADMIN_PASSWORD", database, Role.admin.rank)
  name = settings.text("REMOVE_ADMIN") else return
  database.change(rules.no_caller(), (_, tx) => remove(edit tx, name))
}

fn remove(edit tx: Tx, name: Str) {
  admins = tx.members.list().items.filter(member => member.role == Role.admin.rank)
  admin = admins.first_where(member => member == tx.members.by_name(name))
    else return tx.log_after_commit("REMOVE_ADMIN: {name} isn't an admin, so nobody was removed")

  if admins.size == 1 {
    fail settings.invalid("REMOVE_ADMIN", "{name} is the only admin, so add another by ADMIN_NAME")
  }

  members.remove_account(edit tx, admin.id, members.allowed_by_app(), database)
  tx.log_after_commit("REMOVE_ADMIN: removed the admin {name}")
}
