import server/access_test { Customer }
import server/scenarios { anonymous }
import server/two_worlds
import ../share/sample_files { file_for }
import ./helpers/accounts { invited, joined, signed_in }
import ./helpers/entering { enter_sample, enter_study, try_to_enter_study }
import ./helpers/reviewing { judge_next }
import ./main { play }
import ./people

// This fails if a user can see or change what's another's, or use what's only for staff. It finds
// each export by itself.
test "each route keeps users apart" with scenarios {
  set_time_limit(5m)
  access_test.run(play, set_up_users, [
    :shared("/_calls/account/join"),
    :shared("/_calls/reset/*"),
    // All reviewers judge the same contests.
    :shared("/_calls/judging/queue"),
    :shared("/_calls/judging/question"),
    :shared("/_calls/judging/judge"),
  ])
}

// The test above lets a `:shared` route send anything. This one plays a scene twice, changing only
// a secret, and fails if any route then sends an outsider something different.
test "only staff can tell what a member's email address is" with scenarios {
  set_time_limit(5m)
  two_worlds.run(play, worlds => {
    (admin, (bo, _)) = (signed_in("admin"), invited("bo"))
    _ = worlds.secretly_either(
      owner: admin,
      outsiders: [bo, anonymous()],
      () => admin.post_call(Server.people.invite("Ann", "ann@example.com", :reviewer)),
      () => admin.post_call(Server.people.invite("Ann", "amy@example.com", :reviewer)),
    )

    try_to_enter_study(bo)
  })
}

// These name what a lower role may use, so that a route that's added later has to be refused too.
const only_for_admins = "/_calls/people/* except /_calls/people/list"

const not_for_reviewers = """
  /_calls/* except /_calls/judging/* /_calls/account/* /_calls/reset/* /_calls/session
  /_calls/sign_out
  """

// This is called for each of two users, on one server. If the test can't make an export work, it
// prints a line to add here, and a release waits for that.
fn set_up_users(name: Str) -> Customer {
  (user, signed_out, admin) = (joined(name), joined("old-{name}"), signed_in("admin"))
  expect signed_out.post("/_calls/sign_out", "").status() == 204
  ((clerk, _), (leaver, leaver_id)) =
    (invited("clerk-{name}", :analyst), invited("left-{name}", :analyst))
  _ = judge_next(user, enter_sample(admin), :suitable)
  _ = enter_study(admin, file_for(["bakery", "care"]))
  Customer {
    people: [user],
    staff: [copy admin, copy clerk],  // They may see every user's data.
    staff_only: [
      "/_calls/people/*", "/_calls/contests/*", "/_calls/example/*", "/_calls/reports/*",
      "/_calls/studies/*",
    ],
    refused: [
      (signed_out, "/_calls/account/my_name"),
      (clerk, only_for_admins),
      (admin, "/_calls/judging/*"),
      (user, not_for_reviewers),
    ],
    leavers: [(leaver, admin.new_call(Server.people.set_disabled(leaver_id, true)))],
  }
}
