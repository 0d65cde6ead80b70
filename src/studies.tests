// share/study_file.tests describes the searches that these use.
import server/scenarios { TestClient, anonymous, kill, start }
import ../share/study_file { bad_files, file_for, four }
import ./account { joined, signed_in }
import ./contests { analyst, enter_sample }
import ./judging
import ./main { play }

pub fn upload(file: Str) -> calls.Upload<1_000_000> {
  calls.Upload { client_file_name: "study.csv", client_content_type: "text/csv", bytes: file.bytes }
}

pub fn enter_study(author: TestClient, file: Str, name: StudyName = "Spring") -> Text {
  names = Names { name, old_name: "Keywords", new_name: "Vectors" }
  author.send(Server.studies.enter(names, upload(file)))
}

// two_worlds can't make up a file, so its scenes have their outsiders send one.
pub fn try_to_enter_study(reviewer: TestClient) {
  for outsider in [reviewer, anonymous()] { expect enter_study(outsider, four()) fails _ }
}

// The id of a search that's in this reviewer's queue.
pub fn queued(reviewer: TestClient, search: Str) -> Text {
  queue = reviewer.send(Server.judging.queue())
  copy (queue.first_where(it => it.search == search) else panic("it isn't in the queue")).id
}

test "analysts see each other's studies, newest first, and apart from the contests" with scenarios {
  play(() => {
    (ann, admin) = (analyst("ann"), signed_in("admin"))
    _ = enter_study(ann, four(), "Four")
    expect ann.send(Server.contests.list()).is_empty()
    _ = (enter_sample(ann, "cook"), enter_study(admin, file_for(["bakery", "events"]), "Two"))

    listed = ann.send(Server.studies.list())
    expect listed.map(it => "{it.name} by {it.author}") == ["Two by Admin", "Four by ann"]
    expect listed.map(it => (it.range.low, it.range.high)) == [(-29, 29), (-19, 19)]
    expect listed.map(it => (it.judged_count, it.ad_count)) == [(0, 23), (0, 41)]
    expect ann.send(Server.contests.list()).map(it => it.search) == ["cook"]
  })
}

test "a reviewer or a visitor can't list or enter studies" with scenarios {
  play(() => {
    bo = joined("bo")
    expect bo.send(Server.studies.list()) fails e and e.kind is :forbidden
    expect enter_study(bo, four()) fails e and e.kind is :forbidden
    expect enter_study(anonymous(), four()) fails e and e.kind is :signed_out
  })
}

test "the server refuses a whole study for any problem, and saves nothing" with scenarios {
  play(() => {
    (admin, bo) = (signed_in("admin"), joined("bo"))
    for (file, problems) in bad_files() {
      expect enter_study(admin, file) fails e
        and e.field == "file"
        and e.message.starts_with(problems[0])
    }

    expect admin.send(Server.studies.list()).is_empty()
    expect admin.send(Server.contests.list()).is_empty()
    expect bo.send(Server.judging.queue()).is_empty()
  })
}

test "a study is saved whole or not at all, through crashes and disk faults" with scenarios {
  set_time_limit(2m)
  play(() => {
    (admin, bo) = (signed_in("admin"), joined("bo"))
    entering = Server.studies.enter(Names { name: "Two" }, upload(file_for(["bakery", "market"])))
    same_call = admin.with_header("idempotency-key", "first-study")
    _ = simulate(() => same_call.post_call(entering))
    kill()
    start([])
    study_count = admin.send(Server.studies.list()).size
    expect bo.send(Server.judging.queue()).size == 2 * study_count
    expect admin.send(Server.contests.list()).is_empty()

    _ = same_call.send(entering)
    expect admin.send(Server.studies.list()).size == 1
    expect bo.send(Server.judging.queue()).size == 2
  })
}

test "nobody can pause or delete a single search" with scenarios {
  play(() => {
    (ann, bo) = (analyst("ann"), joined("bo"))
    _ = enter_study(ann, four())
    bakery = queued(bo, "bakery")
    for staff in [ann, signed_in("admin")] {
      expect staff.send(Server.contests.set_paused(bakery, true)) fails e and e.kind is :forbidden
      expect staff.send(Server.contests.delete(bakery)) fails e and e.kind is :forbidden
    }

    expect queued(bo, "bakery") == bakery
  })
}
