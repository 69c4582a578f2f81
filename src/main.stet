// Decides which of a sky survey's exposures and stacks each astronomer may use. NOTES.md lists the
// rules that must always hold, and README.md says what checks each of them.
import cores
import settings
import system
import server/auth
import server/config
import server/http
import server/members
import server/saved_state
import ./accounts
import ./administrators
import ./catalog
import ./decisions
import ./institutions
import ./moves
import ./notices
import ./periods
import ./privacy
import ./projects
import ./refusal
import ./sky { PrivatePeriod }
import ./state { admin_role, database }
import ./withdrawals

// So what `decide` claims about whose rights are read holds for every route.
claim never uses state.State.rights except [decisions.decide]

// The private period changes only to one that this start gave.
claim before periods.save_private_period(period) {
  any settings.int(name, _, _) returned days { name == "PRIVATE_DAYS" and days == period.days }
}

fn add_routes(edit router: http.Router<Text>) {
  // No request gives or takes away a role, or an account that has one.
  claim never uses members.set_role
  claim never uses members.add_admin_from_env
  claim never uses members.add_admin_from_env_with
  claim never uses members.disable
  claim never uses members.remove_account
  claim never uses members.delete_account

  // Nor does one change the private period.
  claim never uses periods.save_private_period

  accounts.add_routes(edit router)
  institutions.add_routes(edit router)
  moves.add_routes(edit router)
  projects.add_routes(edit router)
  catalog.add_routes(edit router)
  withdrawals.add_routes(edit router)
  notices.add_routes(edit router)
  decisions.add_routes(edit router)
  router.health("/healthz", () => true)
}

fn sign_in(request: http.SignInRequest) -> auth.SignIn<Text> {
  members.identify_caller(request, database.members())
}

fn main() {
  system.private_file_modes()  // so that this machine's other users can't read what it saves
  host = settings.host("HOST") else "127.0.0.1"
  port = settings.port("PORT") else 8080
  private_days = settings.int("PRIVATE_DAYS", 0, 36_500)
  admin_to_remove = settings.text("REMOVE_ADMIN") else ""
  http_config = http.Config { max_body: 1 << 20, staff_role: admin_role }

  // Check the settings first, since opening the data may upgrade it, and that can't be undone.
  http_config.validate(host)
  with saved_state.Store = database.open() {
    administrators.apply_settings(admin_to_remove)
    if private_days is some(days) { periods.save_private_period(PrivatePeriod { days }) }
    cores.each(config.core_count(port), _ => {
      http.serve(
        host,
        port,
        http_config,
        sign_in,
        refusal.respond,
        add_routes,
        store: database.upkeep(),
      )
    })
  }
}
