// Starts the server, which embeds the built page. Its settings are HOST, PORT, HOSTS, DATA,
// STET_BEHIND_PROXY, ADMIN_EMAIL, ADMIN_PASSWORD and those in mail_settings.stet.

import cores
import settings
import system
import server/backend
import server/built_page
import server/compression
import server/config
import server/earlier_pages
import server/http
import server/members
import server/password_reset
import server/private_rows
import server/rules
import server/saved_state
import ./access
import ./blindness_proofs  // so that a release proves them
import ./contests
import ./judging
import ./people
import ./reports
import ./result_mail
import ./routes
import ./scoring_proofs  // so that a release proves them
import ./state { database }
import ./studies

// Only these can look at which method returned an ad. The first takes an analyst, the second is
// for the mail to one, and the others say just what's on offer.
claim never uses private_rows.read_as except [
  access.rankings,
  access.final_result,
  state.State.ad_on_offer,
  state.State.contests_asking,
  state.State.has_stopped_asking,
]

claim never uses private_rows.Private.read_for_index

// Only these queries get the rankings whole.
claim never uses access.rankings except [contests.list, reports.get, studies.list, studies.get]

// A report has every placing, so no other file's export may get one and send it elsewhere.
claim never uses reports.get except [reports.add_routes]

// `access.rankings` only runs inside a query, which can't save, so no change can copy a range, a
// score or a placing. package.stet keeps a mutation from starting a read of its own.
claim before access.rankings(_, _, _) inside saved_state.Database.read { true }

// A result is only read to be mailed, by a function that saves nothing and returns nothing.
claim never uses access.final_result except [result_mail.send]

// Only a verdict brings that mail.
claim never uses result_mail.add except [judging.judge]

// Nobody but an admin gives anyone access. Inviting, enabling and giving a role each take a
// permission, so this covers any route that does them. Adding an account outright takes none.
claim never uses members.as_staff except [access.over_accounts]
claim never uses members.as_self
claim never uses members.allowed_by_app
claim never uses members.add_account

// So no route can make an analyst a reviewer without recording it.
claim never uses members.set_role except [people.give_role]

// So every invitation has a sender, and no route can disable them without withdrawing it.
claim never uses password_reset.invite except [people.send_invitation]
claim never uses members.disable except [people.set_disabled]

fn main() {
  system.private_file_modes()  // so that this machine's other users can't read what it saves
  host = settings.host("HOST") else "127.0.0.1"
  port = settings.port("PORT") else 8080
  routes.config().validate(host)  // so that a bad setting stops it before it upgrades the data
  var page = built_page.load()
  with saved_state.Store = database.open(state.store_options) {
    // After a deploy, a returning visitor then downloads only what has changed in the scripts.
    earlier_pages.remember(edit page, database.upload_folder().path)
    people.add_first_admin()
    database.change(rules.no_caller(), (db, _) => db.upgrade_rows())

    // Up to four cores serve requests. They share what's provided above, and each has its own
    // copy of anything that's created inside this call (stet doc SERVICE.cores).
    cores.each(config.core_count(port), _ => {
      http.serve(
        host,
        port,
        routes.config(),
        routes.identify,
        backend.error_response,
        store: database.upkeep(),
        router => {
          routes.add(edit router)

          router.public_page("GET /*", page)
          router.health("/healthz", () => true)
        },
        order: compression.Gzipped(),
      )
    })
  }
}
