// A file store that keeps a copy of each file in several folders, and patrols the copies for
// damage. NOTES.md lists what must always hold, and README.md says how each rule is checked.
import cores
import settings
import system
import server/auth
import server/config
import server/http
import server/members
import server/private_rows
import server/saved_state
import ./access
import ./accounts
import ./adoption
import ./alarms { Alarms }
import ./assignment
import ./downloads
import ./enrollment
import ./files
import ./janitor
import ./mirrors { Mirror }
import ./privacy
import ./recovery
import ./report
import ./scrub
import ./setup
import ./state { database, State }
import ./sweeps
import ./uploads

// With the claims in access.stet, this means that a listing is only read for its owner, or for
// its record, or to assign it.
claim never uses private_rows.read_as except [access.viewer_for, access.record_of, access.handed_to]
claim never uses access.handed_to except [State.assign_some]
claim never uses access.record_of except [sweeps.audit_record]

// A copy, record or note is only written, cut or removed by these, whose claims say when.
claim never uses mirrors.write_copies except [uploads.store_file]
claim never uses Mirror.write_record except [uploads.store_file, sweeps.audit_record]
claim never uses Mirror.patch except [scrub.scrub]
claim never uses Mirror.set_end except [scrub.scrub]
claim never uses Mirror.remove except [janitor.clear]
claim never uses Mirror.write_note except [Mirror.remove]
claim never uses scrub.scrub except [sweeps.scrub_stretch]

// Nothing else vouches for a folder.
claim never uses Mirror.mark except [enrollment.mark_once, adoption.adopt]
claim never uses Mirror.make_linked_folder except [adoption.adopt]

// Only these add a file to the catalog, assign it, act on a note, give up an upload, or record
// losses.
claim never uses State.add_file except [uploads.store_file]
claim never uses State.recover_files except [recovery.Recovery.recover_batch]
claim never uses State.assign_some except [assignment.assign]
claim never uses State.recover_deletions except [recovery.Recovery.recover_batch]

claim never uses State.give_up except [
  janitor.give_up_failed_uploads,
  enrollment.give_up_last_uploads,
]

claim never uses State.record_stretch except [sweeps.scrub_stretch]

fn add_routes(edit router: http.Router<Text>) {
  accounts.add_routes(edit router)
  files.add_routes(edit router)
  uploads.add_routes(edit router)
  downloads.add_routes(edit router)
  sweeps.add_routes(edit router)
  adoption.add_routes(edit router)
  recovery.add_routes(edit router)
  assignment.add_routes(edit router)
  report.add_routes(edit router)
  router.background(alarms.run)
  router.background(janitor.run)
  router.health("/healthz", () => true)
}

fn sign_in(request: http.SignInRequest) -> auth.SignIn<Text> {
  members.identify_caller(request, database.members())
}

fn main() {
  system.private_file_modes()  // so that this machine's other users can't read what it saves
  host = settings.host("HOST") else "127.0.0.1"
  port = settings.port("PORT") else 8080
  chosen = setup.read()
  http_config = http.Config {
    max_body: 65_536,
    logged_params: ["id"],
    staff_role: access.operator_role,
  }

  // Check the settings first, since opening the data may upgrade it, and that can't be undone.
  http_config.validate(host)
  with saved_state.Store = database.open(),
      settings.Given = settings.give(enrollment.recognize(chosen)),
      Alarms = alarms.Pending.new() {
    members.add_admin_from_env("OPERATOR_NAME", "OPERATOR_PASSWORD", database, access.operator_role)
    enrollment.enroll(setup.current().mirrors)
    cores.each(config.core_count(port), _ => {
      http.serve(
        host,
        port,
        http_config,
        sign_in,
        http.coded_errors,
        add_routes,
        store: database.upkeep(),
      )
    })
  }
}
